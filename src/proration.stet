// What the old system and the new one pay for a period.
part proofs/proration

import ./calendar { Day, Period, PeriodsPerYear }
import ./history { History }
import ./terms { Money, Terms, micros_per_cent }

pub type CountedDays = calendar_days | workdays
pub type Rounding = half_up | half_even | down

// The old system's rule. Each day that counts earns an equal share of a period's pay, at that
// day's terms. Either the period's total is rounded, or each run of days at one rate is.
pub data Rule {
  periods_per_year: PeriodsPerYear,
  days: CountedDays,
  rounding: Rounding,
  rounds_each_rate: Bool = false,
}

// Day 0 was a Thursday, so the remainders 2 and 3 are Saturday and Sunday.
pub spec fn Rule.counts(self, day: Int) -> Bool {
  @days is :calendar_days or (day.floor_mod(7) != 2 and day.floor_mod(7) != 3)
}

pub spec fn Rule.counted_days(self, period: Period) -> [Int] {
  range_list(period.first, period.last + 1).filter(day => @counts(day))
}

// What `micros` comes to in cents, when it's divided into this many shares.
pub spec fn Rule.share_in_cents(self, micros: Int, shares: Int) -> Int {
  if shares <= 0 { return 0 }
  divisor = shares * 10_000
  cents = micros / divisor
  twice_rest = 2 * (micros % divisor)
  goes_up = match @rounding {
    :half_up => twice_rest >= divisor
    :half_even => twice_rest > divisor or (twice_rest == divisor and cents % 2 == 1)
    :down => false
  }

  if goes_up { cents + 1 } else { cents }
}

pub spec fn yearly_micros_on(history: History, day: Int) -> Int {
  stage = history.stage_number(day)
  if history.employs(day) and stage >= 0 { history.stages[stage].yearly_micros() } else { 0 }
}

pub spec fn Rule.old_cents(self, history: History, period: Period) -> Int {
  rates = @counted_days(period).map(day => yearly_micros_on(history, day))
  shares = @periods_per_year * rates.size
  if @rounds_each_rate {
    rates.chunks_by(rate => rate).sum(run => @share_in_cents(run.sum(), shares))
  } else {
    @share_in_cents(rates.sum(), shares)
  }
}

pub spec fn Rule.base_cents(self, terms: Terms) -> Int {
  @share_in_cents(terms.yearly_micros(), @periods_per_year)
}

fn Rule.share(self, micros: Int, shares: Int) -> Money {
  require micros >= 0, 1 <= shares <= 52 * 31
  claim result.units == @share_in_cents(micros, shares)

  mode: Round = match @rounding {
    :half_up => :half_up
    :half_even => :half_even
    :down => :down
  }

  Money.units(
    micros.mul_div(1, shares * micros_per_cent, mode)
      else panic("a share is no larger than the whole")
  )
}

// What the new system pays for any period that has a record with these terms.
pub fn Rule.base_pay(self, terms: Terms) -> Money {
  claim result.units == @base_cents(terms)

  @share(terms.yearly_micros(), @periods_per_year)
}

fn Rule.is_counted(self, day: Day) -> Bool {
  claim result == @counts(day)

  @days is :calendar_days or (day + 3).floor_mod(7) < 5
}

// The yearly pay in force on a day. It's 0 outside employment, and until there are pay and hours.
pub fn rate_on(history: History, day: Day) -> Int {
  claim result == yearly_micros_on(history, day)

  if not history.is_employed(day) { return 0 }
  history.stage_on(day)?.yearly_micros() else 0
}

// The rate on each day that counts.
fn Rule.daily_rates(self, history: History, period: Period) -> List<Int> {
  claim result == @counted_days(period).map(day => yearly_micros_on(history, day))

  var rates = List<Int>()
  for day in period.first..period.last + 1 {
    invariant rates == range_list(period.first, day)
      .filter(each => @counts(each))
      .map(each => yearly_micros_on(history, each))

    if not @is_counted(day) { continue }
    rates.push(rate_on(history, day))
  }

  rates
}

pub fn Rule.old_pay(self, history: History, period: Period) -> Money {
  claim result.units == @old_cents(history, period) and result >= 0

  // Most periods in arrears or in a recovery have no change, so they aren't worked out by the day.
  after = period.last + 1
  if period.last - period.first >= 6 and history.next_change(period.first + 1, after) == after {
    rate = rate_on(history, period.first)
    proof a_week_has_a_counted_day(self, period)
    proof one_rate_earns_a_whole_share(self, history, period, rate)
    return @share(rate, @periods_per_year)
  }

  rates = @daily_rates(history, period)
  shares = @periods_per_year * rates.size
  if not @rounds_each_rate { return @share(rates.sum(), shares) }
  runs = rates.chunks_by(rate => rate)
  var total: Money = 0
  for at, run in runs {
    invariant total >= 0
    invariant total.units == runs[..at].sum(done => @share_in_cents(done.sum(), shares))

    total += @share(run.sum(), shares)
  }

  total
}
