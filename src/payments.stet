// What the new software pays on top of base pay, from go-live on.
part proofs/payments

import ./adjustments { Adjustment, adjusted_cents_in }
import ./calendar { Period, are_in_period_order }
import ./conversion { Conversion }
import ./go_live { GoLive }
import ./proration
import ./settlement { Settlement }
import ./terms { Money }

pub data Payment { period: Period, adjustment: Money, settlement: Money, has_record: Bool }

pub fn Payment.amount(self) -> Money {
  claim result.units == @adjustment.units + @settlement.units

  @adjustment + @settlement
}

// Whether every column of its row is true, and the row is called for.
pub spec fn Payment.is_true_to(
  self,
  converted: Conversion,
  settled: Settlement,
  go_live: GoLive,
) -> Bool {
  converted.schedule.has_period(@period)
    and @period.first >= go_live.day
    and @adjustment.units == adjusted_cents_in(@period, converted.adjustments)
    and @settlement.units == settled.cents_in(@period, go_live)
    and (@adjustment != 0 or @settlement != 0)
    and @has_record == converted.pays_record_in(@period)
}

// Whether anything has to be paid or recovered in the period, on top of base pay.
pub spec fn is_due_in(
  period: Period,
  converted: Conversion,
  settled: Settlement,
  go_live: GoLive,
) -> Bool {
  adjusted_cents_in(period, converted.adjustments) != 0 or settled.cents_in(period, go_live) != 0
}

// Whether these are just the periods from go-live on with something to pay, once each and in order.
pub spec fn are_payments(
  all: [Payment],
  converted: Conversion,
  settled: Settlement,
  go_live: GoLive,
) -> Bool {
  every one in all { one.is_true_to(converted, settled, go_live) }
    and are_in_period_order(all, one => one.period)
    and every period: Period {
      if converted.schedule.has_period(period) and period.first >= go_live.day {
        not is_due_in(period, converted, settled, go_live)
          or any one in all { one.period == period }
      }
    }
}

fn adjustment_in(period: Period, all: [Adjustment]) -> Money {
  proved require are_in_period_order(all, one => one.period)
  claim result.units == adjusted_cents_in(period, all)

  match all.get(all.partition_point(each => each.period.first < period.first)) {
    some(found) if found.period == period => found.amount
    else => 0
  }
}

// The periods that may have a payment. Any in the first year may have a settlement. After that only
// an adjustment can be due, so the periods between those are passed over, however many there are.
fn candidate_periods(converted: Conversion, go_live: GoLive) -> List<Period> {
  proved require go_live.schedule == converted.schedule

  spec year = go_live.first_year
  claim result.size >= year.size and every at, period in year { result[at] == period }
  claim calendar.are_in_order(result)
  claim every period in result {
    converted.schedule.has_period(period) and period.first >= go_live.day
  }

  claim every one in converted.adjustments {
    one.period.first < go_live.day or result.has(one.period)
  }

  var periods = copy go_live.first_year
  year_end = periods[periods.size - 1].last
  for at, one in converted.adjustments {
    invariant calendar.are_in_order(periods)
    invariant every period in periods {
      period.last <= year_end
        or (at > 0 and period.last <= converted.adjustments[at - 1].period.last)
    }

    proof if go_live.day <= one.period.first <= year_end {
      calendar.run_has_each_period(converted.schedule, year, one.period)
    }

    if one.period.first > year_end { periods.push(one.period) }
  }

  periods
}

pub fn build(converted: Conversion, settled: Settlement, go_live: GoLive) -> List<Payment> {
  proved require settled.is_true_to(converted, go_live)
  claim are_payments(result, converted, settled, go_live)

  periods = candidate_periods(converted, go_live)
  var payments = List<Payment>()
  for at, period in periods {
    invariant are_in_period_order(payments, one => one.period)
    invariant every one in payments {
      one.is_true_to(converted, settled, go_live)
        and at > 0
        and one.period.last <= periods[at - 1].last
    }

    invariant every done in periods[..at] {
      not is_due_in(done, converted, settled, go_live) or any one in payments { one.period == done }
    }

    prove go_live.first_year.find(period) == if at < go_live.first_year.size { at } else { none }
    adjustment = adjustment_in(period, converted.adjustments)
    settlement: Money = if at < go_live.first_year.size { settled.amounts[at] } else { 0 }
    if adjustment == 0 and settlement == 0 { continue }
    payments.push(Payment {
      period,
      adjustment,
      settlement,
      has_record: converted.has_record_in(period),
    })
  }

  proof only_listed_periods_are_adjusted(converted)
  payments
}

pub spec fn payment_cents_in(period: Period, all: [Payment]) -> Int {
  all.sum(one => if one.period == period { one.adjustment.units + one.settlement.units } else { 0 })
}

// What the employee gets for a period, from whichever system pays it.
pub spec fn received_cents_in(
  period: Period,
  converted: Conversion,
  settled: Settlement,
  all: [Payment],
  go_live: GoLive,
) -> Int {
  if period.first < go_live.day {
    converted.rule.old_cents(settled.at_cutoff, period)
  } else {
    converted.new_base_cents_in(period) + payment_cents_in(period, all)
  }
}

// Whether they run from before anything was earned or paid, to the end of the first year or later.
pub spec fn span_the_settling(
  periods: [Period],
  converted: Conversion,
  settled: Settlement,
  go_live: GoLive,
) -> Bool {
  periods.size > 0
    and calendar.are_consecutive(periods)
    and every period in periods { converted.schedule.has_period(period) }
    and periods[0].first <= go_live.day
    and every spell in converted.history.spells { periods[0].first <= spell.first }
    and every spell in settled.at_cutoff.spells { periods[0].first <= spell.first }
    and every period in go_live.first_year { period.last <= periods[periods.size - 1].last }
}

pub proof fn nobody_is_paid_twice_or_short(
  converted: Conversion,
  settled: Settlement,
  all: [Payment],
  go_live: GoLive,
  periods: [Period],
) {
  require settled.is_true_to(converted, go_live), are_payments(all, converted, settled, go_live)
  require span_the_settling(periods, converted, settled, go_live)
  claim periods.sum(period => received_cents_in(period, converted, settled, all, go_live))
    == periods.sum(period => converted.rule.old_cents(converted.history, period))
      + settled.unrecovered.units

  prove every period in periods {
    received_cents_in(period, converted, settled, all, go_live)
      == converted.rule.old_cents(converted.history, period)
        - arrears_cents_in(period, settled)
        + settled.cents_in(period, go_live)
  } by {
    period_is_paid(converted, settled, all, go_live, period)
  }

  arrears_add_up(converted, settled, go_live, periods)
  settlements_add_up(converted, settled, go_live, periods)
}

// From go-live on, a period's pay falls short of its old pay by no more than the percentage, and
// not at all for someone who wasn't overpaid. No period's pay is negative.
pub proof fn nobody_loses_more_than_the_limit(
  converted: Conversion,
  settled: Settlement,
  all: [Payment],
  go_live: GoLive,
  period: Period,
) {
  require settled.is_true_to(converted, go_live), are_payments(all, converted, settled, go_live)
  require converted.schedule.has_period(period)

  spec old_pay = converted.rule.old_cents(converted.history, period)
  spec received = received_cents_in(period, converted, settled, all, go_live)
  claim if period.first >= go_live.day { 100 * (old_pay - received) <= old_pay * go_live.percent }
  claim if period.first >= go_live.day and settled.balance >= 0 { received >= old_pay }
  claim received >= 0

  period_is_paid(converted, settled, all, go_live, period)
  proration.pay_is_never_negative(converted.rule, converted.history, period)
  prove settled.cents_in(period, go_live) >= -settlement.limit_cents(period, converted, go_live)
}

// Whatever the new names are, the same settlement gives the same payments.
pub proof fn renaming_changes_no_payment(
  a: Conversion,
  b: Conversion,
  settled: Settlement,
  go_live: GoLive,
) {
  require conversion.differ_only_in_names(a, b),
    settled.is_true_to(a, go_live),
    settled.is_true_to(b, go_live)
  claim if build(a, settled, go_live) returns ours and build(b, settled, go_live) returns theirs {
    ours == theirs
  }

  if build(a, settled, go_live) returns ours and build(b, settled, go_live) returns theirs {
    conversion.same_adjustments(a, b)
    same_payments(a, b, settled, ours, theirs, go_live)
  }
}
