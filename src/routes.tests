fn hour_by_hour(text: Str) -> Text? { (try read(text)).camp_by_hour.join("|") }

test "a route has its legs in order, and a camp for each of its hours" {
  expect read("Col:2,Summit:3,Col:1")?.legs == [
    Leg { camp: "Col", hours: 2 },
    Leg { camp: "Summit", hours: 3 },
    Leg { camp: "Col", hours: 1 },
  ]
  expect hour_by_hour("Col:2,Summit:3,Col:1") == "Col|Col|Summit|Summit|Summit|Col"
}

test "spaces around a name or its hours are ignored, and those inside a name are kept" {
  expect hour_by_hour("  S  Col : 1 , summit:02 ") == "S  Col|summit|summit"
}

test "a name may have any character that the forecast allows" {
  expect hour_by_hour("-Hillary's Step_2.5:1") == "-Hillary's Step_2.5"
}

test "a route takes at most 24 hours in all" {
  for text in ["A:24", "A:1,B:23", "A:1,".repeat(23) + "B:1"] {
    expect read(text)?.camp_by_hour.size == 24
    expect read(text + ",C:1") is none
  }
}

test "any other route is refused" {
  expect read(each("", " ", ",", "Col", ":3", " :3", "Col:3,", ",Col:3", "A:1,,B:1", "A:1:2"))
    is none
  expect read(each("A:1;B:1", "A+B:1", "A>B:1", "Lhotsé:1", "A\n:1", "\tA:1", "A:1\t")) is none

  hours = each("", "0", "-1", "+1", "1.0", "1.5", "1e1", "3h", "1 2", "25", "18446744073709551617")
  expect read("A:1,B:{hours}") is none
}
