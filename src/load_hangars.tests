fn load(rows: Str) -> List<Hangar> {
  programs = load_inspections.read_programs(
    """
      type,inspection,hours,landings,days,ground_time,includes
      E190,Weekly,,,8,3,
      ATR,Gear,,250,,2,
      """,
    """
      station,type,inspection,days,opens,closes
      EDI,E190,Weekly,daily,06:00,22:00
      LGW,ATR,Gear,daily,06:00,22:00
      """,
  )
  read_hangars("station,bays,inspections\n{rows}", programs)
}

fn refusal(rows: Str) -> Text {
  _ = load(rows) catch e { return e.message }
  "accepted"
}

test "hangars keep their order, and may list the inspections of any type" {
  expect load("LGW, 2 , Weekly; Gear\nEDI,1,Gear") == [
    Hangar { station: "LGW", bays: 2, inspections: ["Weekly", "Gear"] },
    Hangar { station: "EDI", bays: 1, inspections: ["Gear"] },
  ]
  expect load("").is_empty()
}

test "refuses a station that's repeated or unknown" {
  expect refusal("LGW,1,Gear\nLGW,2,Weekly") == "hangars.csv:3: LGW is listed twice"
  expect refusal("LWG,1,Gear") == "hangars.csv:2: stations.csv has no station LWG"
}

test "refuses bays that aren't a whole number from 1" {
  bays = each("0", "-1", "1.5", "two", "4294967296")
  expect refusal("LGW,{bays},Gear")
    == "hangars.csv:2: bays is \"{bays}\", but should be a whole number from 1 to 4294967295"
  expect refusal("LGW,,Gear").starts_with("hangars.csv:2: bays is blank")
}

test "refuses a list that's empty, or has an inspection of no type" {
  expect refusal("LGW,1,")
    == "hangars.csv:2: inspections is blank, but should be a list such as Weekly;Gear"
  expect refusal("LGW,1,;").starts_with("hangars.csv:2: inspections is \";\"")
  expect refusal("LGW,1,Gear;weekly") == "hangars.csv:2: inspections.csv has no inspection weekly"
}
