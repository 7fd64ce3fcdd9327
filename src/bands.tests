import ./samples { camp }

const limits = TeamLimits { max_wind: 40, summit_wind: 40, min_temperature: -30, max_snow: 2.0 }

// Lists each band's camps and the wind in each of its periods.
fn outline(camps: [Camp], summit: Tolerance, below: Tolerance, name_room: Int = 99) -> Text {
  merge_camps(camps, limits, Detail { summit, below }, name_room)
    .map(band => {
      names = camps[band.first..band.end].map(member => member.name).join("+")
      "{names}{band.periods.map(period => period.worst.wind)}"
    })
    .join(" ")
}

test "similar camps share the worse figures, but the summit stands alone" {
  camps = [camp("Top", [20]), camp("C3", [20]), camp("C2", [25]), camp("C1", [14])]
  expect outline(camps, 10, 10) == "Top[20] C3+C2[25] C1[14]"
  expect outline(camps, 999, 999) == "Top[20] C3+C2+C1[25]"
}

test "the summit has its own tolerance" {
  expect outline([camp("Top", [20, 25]), camp("C1", [20, 25])], 3, 9) == "Top[20, 25] C1[25]"
}

test "one hour on different sides of a limit keeps two camps apart" {
  camps = [camp("Top", [9]), camp("C2", [40, 41]), camp("C1", [40, 40])]
  expect outline(camps, 999, 999) == "Top[9] C2[40, 41] C1[40]"
}

test "a camp doesn't borrow its neighbor's forecast for an hour that it lacks" {
  camps = [camp("Top", [9]), camp("C3", [9]), camp("C2", [9, 9]), camp("C1", [9])]
  expect outline(camps, 999, 999) == "Top[9] C3[9] C2[9] C1[9]"
}

test "a band's names stay within their room" {
  camps = [camp("Top", [9]), camp("C3", [9]), camp("C2", [9]), camp("C1", [9])]
  expect outline(camps, 9, 9, name_room: 8) == "Top[9] C3+C2+C1[9]"
  expect outline(camps, 9, 9, name_room: 7) == "Top[9] C3+C2[9] C1[9]"
}
