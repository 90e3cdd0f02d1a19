// Divides a history into runs of whole periods, so that a century with no change is a single step.
part proofs/stretches

import ./calendar { Calendar, Day, Period, Span, are_consecutive, are_in_order }
import ./history { History }

// A stretch is either one period, or a run of periods in which nothing changes. `periods` has those
// of the first kind, which are the only ones that can need an adjustment.
pub data Stretches { all: List<Span> = [], periods: List<Period> = [] }

spec fn Stretches.is_one_period(self, span: Span) -> Bool {
  any period in @periods { period.first == span.first and period.last == span.last }
}

// Whether they follow one another, each begins a period, and the last is a single period.
pub spec fn Stretches.fit(self, history: History, schedule: Calendar) -> Bool {
  are_consecutive(@all)
    and every span in @all { schedule.begins_period(span.first) }
    and every span in @all {
      @is_one_period(span) or history.is_steady(span.first, span.last)
    }
    and (@all.is_empty() or @is_one_period(@all[@all.size - 1]))
    and every period in @periods { schedule.has_period(period) and @all.has(period) }
    and are_in_order(@periods)
}

// Divides the periods from the one that holds `first` to the one that holds `last`.
pub fn divide(history: History, schedule: Calendar, first: Day, last: Day) -> Stretches {
  require first <= last
  claim result.fit(history, schedule)
  claim result.all.size > 0 and result.all[0].first <= first
  claim result.all[result.all.size - 1].first <= last <= result.all[result.all.size - 1].last

  var all = List<Span>(), periods = List<Period>()
  var period = schedule.period_of(first)
  while period.last < last {
    invariant if all.is_empty() {
      period.first <= first
    } else {
      all[0].first <= first and all[all.size - 1].last + 1 == period.first
    }

    invariant every span in all {
      span.last < period.first and schedule.begins_period(span.first)
    }

    invariant are_consecutive(all) and are_in_order(periods)
    invariant every one in periods { schedule.has_period(one) and all.has(one) }

    changed = schedule.period_of(history.next_change(period.first, last))
    proof calendar.periods_never_overlap(schedule, period, changed)
    if changed == period {
      all.push(period)
      periods.push(period)
      period = schedule.period_of(period.last + 1)
      proof calendar.periods_never_overlap(schedule, changed, period)
    } else {
      all.push(Span { first: period.first, last: changed.first - 1 })
      period = changed
    }
  }

  all.push(period)
  periods.push(period)
  Stretches { all, periods }
}

pub spec fn is_steady_around(period: Period, span: Span, history: History) -> Bool {
  span.first <= period.first
    and period.last <= span.last
    and history.is_steady(span.first, span.last)
}
