// Lemmas about what a period earns when nothing changes in it, or when two histories agree.
part of proration

// Someone whose pay is the same all through a period gets exactly the base pay, however it's
// rounded. So the periods after the last change need no adjustments.
pub proof fn steady_pay_needs_no_adjustment(
  rule: Rule,
  history: History,
  period: Period,
  terms: Terms,
) {
  require rule.counted_days(period).size > 0
  require every day in period.first..period.last + 1 {
    yearly_micros_on(history, day) == terms.yearly_micros()
  }

  claim rule.old_cents(history, period) == rule.base_cents(terms)

  one_rate_earns_a_whole_share(rule, history, period, terms.yearly_micros())
}

proof fn one_rate_earns_a_whole_share(rule: Rule, history: History, period: Period, micros: Int) {
  require rule.counted_days(period).size > 0, micros >= 0
  require every day in period.first..period.last + 1 { yearly_micros_on(history, day) == micros }
  claim rule.old_cents(history, period) == rule.share_in_cents(micros, rule.periods_per_year)

  rates = rule.counted_days(period).map(day => yearly_micros_on(history, day))
  prove every rate in rates { rate == micros }
  prove rates.sum() == micros * rates.size
  prove rates.chunks_by(rate => rate) == [rates]
  equal_fractions_round_alike(rule, micros, rule.periods_per_year, rates.size)
}

pub proof fn same_rates_earn_the_same(rule: Rule, a: History, b: History, period: Period) {
  require every day in period.first..period.last + 1 {
    yearly_micros_on(a, day) == yearly_micros_on(b, day)
  }

  claim rule.old_cents(a, period) == rule.old_cents(b, period)

  days = rule.counted_days(period)
  prove days.map(day => yearly_micros_on(a, day)) == days.map(day => yearly_micros_on(b, day))
}

pub proof fn pay_is_never_negative(rule: Rule, history: History, period: Period) {
  claim rule.old_cents(history, period) >= 0

  rates = rule.counted_days(period).map(day => yearly_micros_on(history, day))
  prove every rate in rates { rate >= 0 }
  prove rates.sum() >= 0
  prove every run in rates.chunks_by(rate => rate) {
    every rate in run { rate >= 0 }
  }
}

pub proof fn no_employment_earns_nothing(rule: Rule, history: History, period: Period) {
  require every day in period.first..period.last + 1 { not history.employs(day) }
  claim rule.old_cents(history, period) == 0

  rates = rule.counted_days(period).map(day => yearly_micros_on(history, day))
  prove every rate in rates { rate == 0 }
  prove rates.sum() == 0
  prove rates.size == 0 or rates.chunks_by(rate => rate) == [rates]
}

pub proof fn a_week_has_a_counted_day(rule: Rule, period: Period) {
  require period.last - period.first >= 6
  claim rule.counted_days(period).size > 0

  // Two days that are two apart aren't both in a weekend.
  prove rule.counts(period.first) or rule.counts(period.first + 2)

  days = range_list(period.first, period.last + 1)
  prove days[0] == period.first and days[2] == period.first + 2
}

proof fn equal_fractions_round_alike(rule: Rule, micros: Int, shares: Int, factor: Int) {
  require micros >= 0, shares > 0, factor > 0
  claim rule.share_in_cents(micros * factor, shares * factor) == rule.share_in_cents(micros, shares)
}
