import ./days { Camp }
import ./samples { camp, day_at }
import ./settings { TeamLimits }
import ./weather { Weather, Wind }

const limits = TeamLimits { max_wind: 60, summit_wind: 60, min_temperature: -30, max_snow: 2.0 }

fn composed(camps: [Camp], max_chars: Int, wanted_messages: Int, summit_wind: Wind = 60) -> Text {
  settings = Settings { limits: TeamLimits { ..limits, summit_wind }, max_chars, wanted_messages }
  compose(day_at(camps), settings).messages.map(message => message.text).join("\n")
}

const same_rise: List<Camp> = [camp("Top", [10, 20, 30]), camp("C1", [10, 20, 30])]

test "detail is kept while there's room for it" {
  rise = "00-01h 10kph -20C, 01-02h 20kph -20C, 02-03h 30kph -20C"
  expect composed(same_rise, 160, 1) == "20May 1/1 Top: {rise}; C1: {rise}"
  expect composed(same_rise, 70, 2) == "20May 1/2 Top: {rise}\n20May 2/2 C1: {rise}"
}

test "the lower camps give up their detail before the summit does" {
  expect composed(same_rise, 93, 1)
    == "20May 1/1 Top: 00-01h 10kph -20C, 01-02h 20kph -20C, 02-03h 30kph -20C; C1: 00-03h 30kph -20C"
  expect composed(same_rise, 92, 1)
    == "20May 1/1 Top: 00-02h 20kph -20C, 02-03h 30kph -20C; C1: 00-03h 30kph -20C"
  expect composed(same_rise, 55, 1) == "20May 1/1 Top: 00-03h 30kph -20C; C1: 00-03h 30kph -20C"
}

test "characters that are left over go to the summit" {
  // C1 only merges at a tolerance that would merge the summit too.
  expect composed([camp("Top", [10, 15]), camp("C1", [10, 60, 10])], 74, 1)
    == "20May 1/1 Top: 00-01h 10kph -20C, 01-02h 15kph -20C; C1: 00-03h 60kph -20C"
}

test "the widest gap on one side of a limit is merged if it has to be" {
  expect composed([camp("Top", [61, 999])], 40, 1) == "20May 1/1 Top: 00-02h 999kph -20C !WIND"
}

test "a calm window gets a message of its own before it's lost" {
  expect composed([camp("Top", [90, 61, 60, 61])], 40, 1) == """
    20May 1/3 Top: 00-02h 90kph -20C !WIND
    20May 2/3 Top: 02-03h 60kph -20C
    20May 3/3 Top: 03-04h 61kph -20C !WIND
    """
}

test "hours stay apart if their merged period would be too long" {
  var top = camp("Top", [])
  top.hours[0] = Weather { wind: 50, temperature: -9, snow: 0.0 }
  top.hours[1] = Weather { wind: 5, temperature: -20, snow: 0.0 }
  expect composed([top], 31, 1)
    == "20May 1/2 Top: 00-01h 50kph -9C\n20May 2/2 Top: 01-02h 5kph -20C"
}

test "a day isn't refused because its similar hours are too long together" {
  var top = camp("Top", [])
  top.hours[0] = Weather { wind: 10, temperature: -9, snow: 0.0 }
  top.hours[1] = Weather { wind: 9, temperature: -10, snow: 0.0 }
  expect composed([top], 31, each(1, 3))
    == "20May 1/2 Top: 00-01h 10kph -9C\n20May 2/2 Top: 01-02h 9kph -10C"
  expect composed([top], 30, 3) fails TooLong { entry: Entry { period: "00-01h 10kph -9C", .. } }
}

test "a day isn't refused because only a coarser draft is short enough" {
  // Ten periods would need a longer heading.
  top = camp("Top", [10, 50, 10, 50, 10, 50, 10, 50, 10, 50])
  expect composed([top], 32, 3) == "20May 1/1 Top: 00-10h 50kph -20C"
}

const alike: List<Camp> = [camp("C2", [9, 19]), camp("C1", [9, 19]), camp("BC", [9, 19])]

test "short messages don't keep camps apart that fit together" {
  expect composed([camp("Top", [10])] + alike, 61, 1)
    == "20May 1/1 Top: 00-01h 10kph -20C; C2+C1+BC: 00-02h 19kph -20C"
}

test "a day that needs the search still gets its detail, the summit's first" {
  camps = [camp("Top", [10, 20]), camp("C4", [9, 19]), camp("C3", [9, 19])] + alike
  expect composed(camps, 67, 1)
    == "20May 1/1 Top: 00-02h 20kph -20C; C4+C3+C2+C1+BC: 00-02h 19kph -20C"
  expect composed(camps, 86, 1)
    == "20May 1/1 Top: 00-01h 10kph -20C, 01-02h 20kph -20C; C4+C3+C2+C1+BC: 00-02h 19kph -20C"
  expect composed(camps, 61, 2) == """
    20May 1/2 Top: 00-01h 10kph -20C, 01-02h 20kph -20C
    20May 2/2 C4+C3+C2+C1+BC: 00-01h 9kph -20C, 01-02h 19kph -20C
    """
  expect composed(camps, 60, 2) == """
    20May 1/2 Top: 00-01h 10kph -20C, 01-02h 20kph -20C
    20May 2/2 C4+C3+C2+C1+BC: 00-02h 19kph -20C
    """
}

test "only the summit is split and marked by the summit's wind limit" {
  camps = [camp("Top", [30, 31]), camp("C2", [30, 31]), camp("C1", [31, 30])]
  expect composed(camps, 160, 1, summit_wind: 30)
    == "20May 1/1 Top: 00-01h 30kph -20C, 01-02h 31kph -20C !WIND; C2+C1: 00-02h 31kph -20C"
}

test "the search keeps to each camp's own wind limit too" {
  // These names leave too little room for a draft to merge the camps.
  camps = [camp("Top", [10, 11, 61]), camp("C4", [9, 19]), camp("C3", [19, 9])] + alike
  expect composed(camps, 58, 2, summit_wind: 10) == """
    20May 1/2 Top: 00-01h 10kph -20C, 01-03h 61kph -20C !WIND
    20May 2/2 C4+C3+C2+C1+BC: 00-02h 19kph -20C
    """
}

test "another message doesn't cost the lower camps detail, even short of the finest" {
  winds = [58, 5, 25, 5, 25]
  camps =
    [camp("Summit", [9])] + ["South Summit", "Balcony", "South Col"].map(name => camp(name, winds))
  expect composed(camps, 59, each(3, 4)) == """
    20May 1/3 Summit: 00-01h 9kph -20C
    20May 2/3 South Summit+Balcony+South Col: 00-01h 58kph -20C
    20May 3/3 South Summit+Balcony+South Col: 01-05h 25kph -20C
    """
}

test "hours aren't merged beyond the finest tolerance if merging camps within it would fit" {
  expect composed([camp("Top", [10]), camp("C2", [10, 22]), camp("C1", [19, 31])], 80, 1)
    == "20May 1/1 Top: 00-01h 10kph -20C; C2+C1: 00-01h 19kph -20C, 01-02h 31kph -20C"
}

test "a day that's already within the finest tolerances isn't merged any further" {
  // Only a coarser draft merges C4 and C3, and the search would merge C2 and C1 as well.
  camps = [
    camp("Top", [10]),
    camp("C4", [10]),
    camp("C3", [15]),
    camp("C2", [30]),
    camp("C1", [39]),
  ]
  expect composed(camps, 110, 1)
    == "20May 1/1 Top: 00-01h 10kph -20C; C4+C3: 00-01h 15kph -20C; C2: 00-01h 30kph -20C; C1: 00-01h 39kph -20C"
}
