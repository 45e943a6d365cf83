"""What the scripts share: writing a plan in the working folder, and running the program on it."""
import datetime
import os
import subprocess


def time(minutes):
    """Returns the time that's this many minutes into a week, as the plan's files have it."""
    return f"{datetime.datetime(2027, 1, 11) + datetime.timedelta(minutes=minutes):%Y-%m-%d %H:%M}"


def write(name, header, rows):
    with open(f"{name}.csv", "w") as file:
        file.write("\n".join([header, *rows]) + "\n")


def run(*options, seconds):
    """Returns the exit code and the output of a run, which has to end in a report, and in time."""
    done = subprocess.run([os.environ["PROGRAM"], ".", *options],
                          capture_output=True, text=True, timeout=seconds)
    assert done.returncode in (0, 1), done.stderr
    return done.returncode, done.stdout


def propose_and_book(*options, seconds):
    """Returns the proposed rows and the report, which has to be the same once they're booked."""
    exit_code, output = run("--propose", *options, seconds=seconds)
    start, report = output.split("\n\n", 1)
    rows = start.splitlines()[2:]
    with open("visits.csv", "a") as file:
        file.writelines(f"{row}\n" for row in rows)

    assert run(*options, seconds=seconds) == (exit_code, report)
    return rows, report
