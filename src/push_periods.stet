// Merges a day's consecutive starts that have the same verdict and marks.
import time
import ./days { hours_per_day }
import ./spreads { never_understates }
import ./verdicts { Verdict }
import ./weather { worst_of }

// The starts from `first` to `last`, both included.
pub data PushPeriod { first: time.Hour, last: time.Hour, verdict: Verdict } where first <= last

pub spec fn are_alike(one: Verdict, other: Verdict) -> Bool {
  one == other or one is :go(_) and other is :go(_)
}

// Each start has the period's verdict and marks, and a GO has the worst of its starts' figures.
pub spec fn PushPeriod.sums_up(self, by_start: [Verdict]) -> Bool {
  @last < by_start.size
    and (every start in @first..@last + 1 { are_alike(@verdict, by_start[start]) })
    and if @verdict is :go(shown) {
      (every start in @first..@last + 1 {
        by_start[start] is :go(own) and never_understates(shown, own)
      })
        and (any start in @first..@last + 1 {
          by_start[start] is :go(own) and own.wind == shown.wind
        })
        and (any start in @first..@last + 1 {
          by_start[start] is :go(own) and own.temperature == shown.temperature
        })
        and (any start in @first..@last + 1 {
          by_start[start] is :go(own) and own.snow == shown.snow
        })
    } else {
      true
    }
}

// Each start is in one period. The periods are in order, and none could be joined to the next.
pub spec fn cover_starts(periods: [PushPeriod], by_start: [Verdict]) -> Bool {
  (every start in 0..hours_per_day {
    periods.count(period => period.first <= start <= period.last) == 1
  })
    and (every period in periods { period.sums_up(by_start) })
    and every at in 1..periods.size {
      periods[at].first == periods[at - 1].last + 1
        and not are_alike(periods[at - 1].verdict, periods[at].verdict)
    }
}

pub fn merge_starts(by_start: [Verdict]) -> List<PushPeriod> {
  proved require by_start.size == hours_per_day
  claim cover_starts(result, by_start)

  var periods = List<PushPeriod>(), first = 0
  while first < hours_per_day {
    invariant first >= 0 and every start in 0..hours_per_day {
      periods.count(period => period.first <= start <= period.last)
        == if start < first { 1 } else { 0 }
    }

    // The latest period ended because this start is unlike it.
    invariant if periods.last() is some(latest) {
      first == latest.last + 1
        and (first == hours_per_day or not are_alike(latest.verdict, by_start[first]))
    }

    period = period_from(by_start, first)
    periods.push(period)
    first = period.last + 1
  }

  periods
}

fn period_from(by_start: [Verdict], first: time.Hour) -> PushPeriod {
  proved require by_start.size == hours_per_day
  claim result.first == first and result.sums_up(by_start)
  claim result.last + 1 == hours_per_day or not are_alike(result.verdict, by_start[result.last + 1])

  var period = PushPeriod { first, last: first, verdict: by_start[first] }
  while period.last + 1 < hours_per_day {
    verdict = joined(period.verdict, by_start[period.last + 1]) else break
    period = PushPeriod { first, last: period.last + 1, verdict }
  }

  period
}

fn joined(one: Verdict, other: Verdict) -> Verdict? {
  if one is :go(earlier) and other is :go(later) { return :go(worst_of(earlier, later)) }
  if one == other { one } else { none }
}
