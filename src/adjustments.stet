// One-time payments that make up the difference between the records and the old pay.
part proofs/adjustments

import ./calendar { Period, are_in_period_order }
import ./history { History }
import ./proration { Rule }
import ./records { Record, are_apart }
import ./terms { Money }

pub data Adjustment {
  period: Period,
  old_pay: Money,
  base_pay: Money,
  amount: Money,
  has_record: Bool,
}

// The new system pays a whole period for each record that has a day in it.
pub spec fn base_cents_in(period: Period, all: [Record], rule: Rule) -> Int {
  all.sum(record => if record.touches(period) { rule.base_cents(record.terms) } else { 0 })
}

pub spec fn adjusted_cents_in(period: Period, all: [Adjustment]) -> Int {
  all.sum(adjustment => if adjustment.period == period { adjustment.amount.units } else { 0 })
}

// Whether every column of its row is true.
pub spec fn Adjustment.is_true_to(self, history: History, all: [Record], rule: Rule) -> Bool {
  @old_pay.units == rule.old_cents(history, @period)
    and @base_pay.units == base_cents_in(@period, all, rule)
    and @base_pay.units + @amount.units == @old_pay.units
    and @has_record == any record in all { record.touches(@period) }
}

fn adjustment_for(period: Period, all: [Record], history: History, rule: Rule) -> Adjustment {
  proved require are_apart(all), all.count(record => record.touches(period)) <= 1
  claim result.period == period and result.is_true_to(history, all, rule)

  record = records.first_in(period, all)
  var base_pay: Money = 0
  if record is some(found) {
    proof one_record_pays(period, all, rule, found)
    base_pay = rule.base_pay(found.terms)
  }

  old_pay = rule.old_pay(history, period)
  Adjustment {
    period,
    old_pay,
    base_pay,
    amount: old_pay - base_pay,
    has_record: record is not none,
  }
}

pub fn build(history: History, periods: [Period], all: [Record], rule: Rule) -> List<Adjustment> {
  proved require calendar.are_in_order(periods), are_apart(all)
  proved require every period in periods { all.count(record => record.touches(period)) <= 1 }

  // In each period, base pay plus the adjustment is the old pay, to the cent.
  claim every period in periods {
    base_cents_in(period, all, rule) + adjusted_cents_in(period, result)
      == rule.old_cents(history, period)
  }

  // Nothing is paid or taken outside those periods.
  claim every adjustment in result { periods.has(adjustment.period) and adjustment.amount != 0 }

  claim every adjustment in result { adjustment.is_true_to(history, all, rule) }
  claim are_in_period_order(result, one => one.period)

  var adjustments = List<Adjustment>()
  for at, period in periods {
    invariant every made in adjustments { periods[..at].has(made.period) and made.amount != 0 }
    invariant every done in periods[..at] {
      base_cents_in(done, all, rule) + adjusted_cents_in(done, adjustments)
        == rule.old_cents(history, done)
    }

    prove adjusted_cents_in(period, adjustments) == 0
    adjustment = adjustment_for(period, all, history, rule)
    if adjustment.amount != 0 { adjustments.push(adjustment) }
  }

  adjustments
}
