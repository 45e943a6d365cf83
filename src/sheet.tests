fn read_all(text: Str) -> List<(Text, Int)> {
  var rows = List<(Text, Int)>()
  each_row(
    "f.csv",
    text,
    ["tail", "hours"],
    row => rows.push((row.name("tail"), row.length("hours"))),
  )
  rows
}

fn refusal(text: Str) -> Text {
  _ = read_all(text) catch e { return e.message }
  "accepted"
}

test "reads what a spreadsheet saves" {
  expect read_all("\u{feff}Note, Hours ,TAIL\r\n\"a, b\", 1:30 , G-A \r\n,,\r\n\r\n,2,G-B")
    == [("G-A", 90), ("G-B", 120)]
}

test "a missing column is refused, even with no rows" {
  expect refusal("tail,hour\n") == `f.csv: there's no column "hours"`
  expect refusal("") == `f.csv: there's no column "tail"`
}

test "a repeated column or a short row is refused, since a cell could be misread" {
  expect refusal("tail,hours, Hours\nA,1,2\n") == "f.csv:1: two columns have the same name"
  expect refusal("tail,hours\nA\n")
    == "f.csv:2: a row has a different number of cells than the header"
}

test "a mistake is reported with its line" {
  expect refusal("tail,hours\nA,1\n\nB,1.5\n").starts_with(`f.csv:4: hours is "1.5", but should be`)
  expect refusal("tail,hours\n,1\n") == "f.csv:2: tail is blank, but should be a name"
  expect refusal("tail,hours\nA\u{1b},1\n").ends_with("should be a name")
  expect refusal("tail,hours\nA,1,2\n").starts_with("f.csv:2: ")
  expect refusal("tail,hours\nA,\"1\n") == "f.csv:2: a quote isn't closed"
}

// What might be typed in a column that's ignored, and whether it's a whole cell on one line.
table Note     | typed: Str | is_whole: Bool {
  blank        | ""         | true
  word         | "late"     | true
  comma        | `"a, b"`   | true
  quoted_ditto | `""""`     | true
  ditto        | `"`        | false
  opened       | `"a`       | false
  closed       | `b"`       | false
  two_lines    | "\"a\nb\"" | false
  just_a_break | "\"\n\""   | false
  old_break    | "\"a\rb\"" | false
}

// A line has one note, in its first column or its last, and may follow an empty line.
data Line { note: Note, is_first: Bool, has_gap: Bool }

// The first of the lines has the headings.
fn check_lines(lines: [Line], ending: Str) {
  var text = "", number = 0, numbers = List<Int>(), first_bad: Int? = none
  for at, line in lines {
    if line.has_gap { text.add(ending) }
    number += 1 + Int(line.has_gap)
    cells = if at == 0 { "tail,hours" } else { "A,{number}" }
    text.add(
      if line.is_first { "{line.note.typed},{cells}," } else { ",{cells},{line.note.typed}" }
    )
    text.add(ending)
    if at > 0 { numbers.push(number) }
    if not line.note.is_whole { first_bad = first_bad else number }
  }

  match first_bad {
    some(bad) => expect refusal(text).starts_with("f.csv:{bad}: ")
    none => expect read_all(text).map(((_, minutes)) => minutes / 60) == numbers
  }
}

test "every line is read as a row, or the first that isn't a whole one is named" (
  headings: Line,
  rows: List<Line>,
) {
  check_lines([headings] + rows, each("\n", "\r\n"))
}

test "no two notes, in the headings or in rows, hide the line between them" {
  plain = Line { note: :blank, is_first: true, has_gap: false }
  upper = Line { note: each(Note.all), is_first: each(true, false), has_gap: each(true, false) }
  lower = Line { note: each(Note.all), is_first: each(true, false), has_gap: false }
  check_lines([upper, plain, lower], "\n")
  check_lines([plain, upper, plain, lower], "\n")
}
