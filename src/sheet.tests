fn read_all(text: Str) -> List<(Text, Int)> {
  var rows = List<(Text, Int)>()
  each_row(
    "f.csv",
    text,
    ["tail", "hours"],
    row => rows.push((row.name("tail"), row.length("hours"))),
  )
  rows
}

fn refusal(text: Str) -> Text {
  _ = read_all(text) catch e { return e.message }
  "accepted"
}

test "reads what a spreadsheet saves" {
  expect read_all("\u{feff}Note, Hours ,TAIL\r\n\"a, b\", 1:30 , G-A \r\n,,\r\n\r\n,2,G-B")
    == [("G-A", 90), ("G-B", 120)]
}

test "a missing column is refused, even with no rows" {
  expect refusal("tail,hour\n") == `f.csv: there's no column "hours"`
  expect refusal("") == `f.csv: there's no column "tail"`
}

test "a repeated column or a short row is refused, since a cell could be misread" {
  expect refusal("tail,hours, Hours\nA,1,2\n") == "f.csv:1: two columns have the same name"
  expect refusal("tail,hours\nA\n")
    == "f.csv:2: a row has a different number of cells than the header"
}

test "a mistake is reported with its line" {
  expect refusal("tail,hours\nA,1\n\nB,1.5\n").starts_with(`f.csv:4: hours is "1.5", but should be`)
  expect refusal("tail,hours\n,1\n") == "f.csv:2: tail is blank, but should be a name"
  expect refusal("tail,hours\nA\u{1b},1\n").ends_with("should be a name")
  expect refusal("tail,hours\nA,1,2\n").starts_with("f.csv:2: ")
  expect refusal("tail,hours\nA,\"1\n") == "f.csv:2: a quote isn't closed"
}
