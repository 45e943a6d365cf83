import ./samples { hour }

fn load(inspections: Str, stations: Str = "") -> List<Inspection> {
  programs = read_programs(
    "type,inspection,hours,landings,days,ground_time,includes\n{inspections}",
    "station,type,inspection,days,opens,closes\n{stations}",
  )
  programs.get("M") else panic("every test has the type M")
}

fn refusal(inspections: Str, stations: Str = "") -> Text {
  _ = load(inspections, stations) catch e { return e.message }
  "accepted"
}

test "reads limits, and leaves out the blank ones" {
  loaded = load("M,A,600:30,400,120,8,\nM,B,,,2,0:45,\nOther,A,1,,,1,")
  expect loaded.map(inspection => inspection.limits)
    == [Limits { minutes: 36_030, landings: 400, days: 120 }, Limits { days: 2 }]
  expect loaded.map(inspection => Int(inspection.ground_minutes)) == [480, 45]
}

test "an inspection includes whatever its smaller ones include" {
  loaded = load("M,C,,,9,1,A check; W\nM,A check,,,9,1,D\nM,D,,,9,1,\nM,W,,,9,1,D")
  expect loaded.map(inspection => inspection.includes.sorted().join("+"))
    == ["A check+D+W", "D", "", "D"]
}

const four: List<Int> = [0, 1, 2, 3]

// Item 4 * larger + smaller says whether one of four inspections includes another.
fn listed(includes: [Bool], larger: Int) -> Text {
  four.filter(smaller => includes[4 * larger + smaller]).map(smaller => "{smaller}").join(";")
}

test "includes are followed to any depth, in every pattern of four inspections" {
  for links in 0..1 << 16 {
    var includes = List.filled_by(16, bit => ((links >> bit) & 1) == 1)
    rows = List.filled_by(4, larger => "M,{larger},1,,,1,{listed(includes, larger)}").join("\n")
    for middle in 0..4 {
      for bit in 0..16 {
        if includes[bit / 4 * 4 + middle] and includes[4 * middle + bit % 4] {
          includes[bit] = true
        }
      }
    }

    if four.any(at => includes[5 * at]) {
      expect refusal(rows).ends_with("includes itself")
    } else {
      expect load(rows).map(inspection => inspection.includes.sorted().join(";"))
        == List.filled_by(4, larger => listed(includes, larger))
    }
  }
}

test "refuses inspections that make no sense" {
  expect refusal("M,A,,,,1,")
    == "inspections.csv:2: there has to be a limit in hours, landings or days"
  expect refusal(each("M,A,0,,1,1,", "M,A,,0,,1,", "M,A,1,,0,1,")).contains("a limit can't be 0")
  expect refusal("M,A,1,,,0:00,").ends_with("should be more than 0")
  expect refusal("M,A,1,,,1,\nM,A,2,,,1,") == "inspections.csv:3: M already has an inspection A"
  expect refusal("M,A,1,,,1,B\nOther,B,1,,,1,")
    == "inspections.csv: A includes B, which M doesn't have"
  expect refusal(each("M,A,1,,,1,A", "M,A,1,,,1,B\nM,B,1,,,1,A"))
    == "inspections.csv: A of M includes itself"
}

fn open_hours_in_week(stations: Str) -> Int {
  open = load("M,A,1,,,1,", stations)[0].stations.get("S") else panic("S is qualified")
  open.open_minutes(hour(0), hour(168)) / 60
}

test "a station's rows add up, and an overlap counts once" {
  expect open_hours_in_week("S,M,A,Daily,00:00,24:00") == 168
  expect open_hours_in_week("S,M,A,Fri-Mon; wed,22:00,06:00") == 5 * 8
  expect open_hours_in_week("S,M,A,Mon-Fri,06:00,14:00\nS,M,A,Mon,12:00,20:00") == 5 * 8 + 6
}

test "a station is only qualified for the type that its row names" {
  expect load("M,A,1,,,1,\nOther,A,1,,,1,", "S,Other,A,daily,00:00,24:00")[0].stations.is_empty()
}

test "refuses stations that make no sense" {
  one = "M,A,1,,,1,"
  expect refusal(one, "S,M,B,daily,06:00,07:00")
    == "stations.csv:2: inspections.csv has no inspection B for the type M"
  expect refusal(one, "S,N,A,daily,06:00,07:00").ends_with("for the type N")
  expect refusal(one, "S,M,A,{each("", "Mon-", "Monday", "Mon;")},06:00,07:00")
    .contains(": days is ")
  expect refusal(one, "S,M,A,daily,24:00,07:00").ends_with("should be before 24:00")
  expect refusal(one, "S,M,A,daily,00:00,00:00").contains("opens and closes at the same time")
}
