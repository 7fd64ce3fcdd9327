import ./weather { Hazards, Weather }

const windy = Verdict.no(Hazards { wind: true, cold: false, snow: false })
const windy_and_cold = Verdict.no(Hazards { wind: true, cold: true, snow: false })

fn go(wind: Int, temperature: Int, snow: weather.Snowfall) -> Verdict {
  :go(Weather { wind, temperature, snow })
}

// The day's last starts have these verdicts, and the earlier ones are unknown.
fn ending_with(last: [Verdict]) -> List<PushPeriod> {
  merge_starts(List.filled(24 - last.size, Verdict.unknown) + last)
}

test "a day with one verdict is one period" {
  expect ending_with([]) == [PushPeriod { first: 0, last: 23, verdict: :unknown }]
}

test "starts merge only with their neighbors, and only if they have the same marks" {
  expect ending_with([windy, windy, windy_and_cold, windy]) == [
    PushPeriod { first: 0, last: 19, verdict: :unknown },
    PushPeriod { first: 20, last: 21, verdict: windy },
    PushPeriod { first: 22, last: 22, verdict: windy_and_cold },
    PushPeriod { first: 23, last: 23, verdict: windy },
  ]
}

test "GOs merge however unlike they are, and show the worst of each figure" {
  expect ending_with([go(40, 5, 0.0), go(0, -30, 0.0), go(9, 0, 2.0), go(1, 1, 0.1)])[1..]
    == [PushPeriod { first: 20, last: 23, verdict: go(40, -30, 2.0) }]
}
