// The periods before go-live for which the old system paid something other than the old pay. What
// it paid follows the history at the cutoff, and the old pay follows the corrected one.
import time { Timestamp }
import ./calendar { Calendar, Day, Period, are_in_period_order }
import ./corrections { stands }
import ./entries { Entry, have_own_lines }
import ./go_live { GoLive }
import ./history { History, Reconstruction }
import ./proration { Rule, rate_on, yearly_micros_on }
import ./terms { Money }
import ./timeline { needs_guess_before }

pub data Arrear { period: Period, paid: Money, old_pay: Money }

pub fn Arrear.difference(self) -> Money {
  claim result.units == @old_pay.units - @paid.units

  @old_pay - @paid
}

// The entries that stood at the cutoff. One that was entered at the cutoff or after it is late.
pub spec fn standing_at(cutoff: Timestamp, all: [Entry]) -> [Entry] {
  known = all.filter(entry => not (entry.entered.instant >= cutoff))
  known.filter(entry => stands(entry, known))
}

// The history that the old system's last payroll went by. Takes all of one employee's entries.
pub fn reconstruct_at_cutoff(all: [Entry], go_live: GoLive) -> Reconstruction {
  proved require have_own_lines(all), every entry in all { entry.employee == all[0].employee }

  spec known = standing_at(go_live.cutoff.instant, all)
  claim result.history.follows(known)
  claim every until: Day {
    result.guesses_before(until) == needs_guess_before(known, until)
  }

  in_time = all.filter(entry => not go_live.is_late(entry))
  history.reconstruct(corrections.resolve(in_time).standing)
}

// Whether every column of its row is true, and the row is called for.
pub spec fn Arrear.is_true_to(self, at_cutoff: History, corrected: History, rule: Rule) -> Bool {
  @paid.units == rule.old_cents(at_cutoff, @period)
    and @old_pay.units == rule.old_cents(corrected, @period)
    and @paid != @old_pay
}

// Whether these are just the periods before go-live in which the two differ, once each and in
// order.
pub spec fn are_arrears(
  all: [Arrear],
  at_cutoff: History,
  corrected: History,
  schedule: Calendar,
  rule: Rule,
  go_live: Day,
) -> Bool {
  every one in all {
    schedule.has_period(one.period)
      and one.period.first < go_live
      and one.is_true_to(at_cutoff, corrected, rule)
  }
    and are_in_period_order(all, one => one.period)
    and every period: Period {
      if schedule.has_period(period) and period.last < go_live {
        rule.old_cents(at_cutoff, period) == rule.old_cents(corrected, period)
          or any one in all { one.period == period }
      }
    }
}

// This goes from change to change while the two histories agree, so a quiet century is one step.
pub fn find(
  at_cutoff: History,
  corrected: History,
  schedule: Calendar,
  rule: Rule,
  go_live: Day,
) -> List<Arrear> {
  claim are_arrears(result, at_cutoff, corrected, schedule, rule, go_live)

  var found = List<Arrear>()
  var day: Int = calendar.earliest_day
  while day < go_live {
    invariant every one in found {
      schedule.has_period(one.period)
        and one.period.first < go_live
        and one.period.last < day
        and one.is_true_to(at_cutoff, corrected, rule)
    }

    invariant every period: Period {
      not is_missing(period, found, at_cutoff, corrected, schedule, rule)
        or agree_until(at_cutoff, corrected, period, day)
    }

    if rate_on(at_cutoff, day) == rate_on(corrected, day) {
      day = min(at_cutoff.next_change(day + 1, go_live), corrected.next_change(day + 1, go_live))
      continue
    }

    period = schedule.period_of(day)
    prove every other: Period {
      if schedule.has_period(other) {
        other == period or other.last < period.first or period.last < other.first
      }
    } by {
      calendar.periods_never_overlap(schedule, other, period)
    }

    one = Arrear {
      period,
      paid: rule.old_pay(at_cutoff, period),
      old_pay: rule.old_pay(corrected, period),
    }

    if one.paid != one.old_pay { found.push(one) }
    day = period.last + 1
  }

  prove every period: Period {
    if period.last < go_live and agree_until(at_cutoff, corrected, period, day) {
      rule.old_cents(at_cutoff, period) == rule.old_cents(corrected, period)
    }
  } by {
    proration.same_rates_earn_the_same(rule, at_cutoff, corrected, period)
  }

  found
}

spec fn is_missing(
  period: Period,
  found: [Arrear],
  at_cutoff: History,
  corrected: History,
  schedule: Calendar,
  rule: Rule,
) -> Bool {
  schedule.has_period(period)
    and rule.old_cents(at_cutoff, period) != rule.old_cents(corrected, period)
    and every one in found { one.period != period }
}

spec fn agree_until(at_cutoff: History, corrected: History, period: Period, until: Int) -> Bool {
  every day in period.first..min(period.last + 1, until) {
    yearly_micros_on(at_cutoff, day) == yearly_micros_on(corrected, day)
  }
}
