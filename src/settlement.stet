// Settles one employee's balance, by back pay or by recovering what was overpaid.
part proofs/settlement

import ./arrears { Arrear, are_arrears, standing_at }
import ./calendar { Day, Period }
import ./conversion { Conversion }
import ./entries { Entry, have_own_lines }
import ./go_live { GoLive, Percent }
import ./history { History }
import ./proration
import ./terms { Money }
import ./timeline { holds_on, is_employed_on, needs_guess_before }

// `amounts` has one for each period of the first year, which is back pay or, if negative, a
// recovery.
pub data Settlement {
  at_cutoff: History,  // What the old system's last payroll went by.
  is_guessed: Bool,    // Whether `at_cutoff` rests on a guess about a day before go-live.
  arrears: List<Arrear>,
  balance: Money,
  amounts: List<Money>,
  unrecovered: Money,
}

// The most that a period may give.
pub spec fn limit_cents(period: Period, converted: Conversion, go_live: GoLive) -> Int {
  (converted.rule.old_cents(converted.history, period) * go_live.percent).floor_div(100)
}

// Back pay is all paid at once. Otherwise each period gives its limit, or all that's left.
pub spec fn are_due(
  amounts: [Money],
  balance: Money,
  converted: Conversion,
  go_live: GoLive,
) -> Bool {
  amounts.size <= go_live.first_year.size and every at, amount in amounts {
    if balance >= 0 {
      amount.units == if at == 0 { balance.units } else { 0 }
    } else {
      left = amounts[..at].sum(earlier => earlier.units) - balance.units
      amount.units == -min(left, limit_cents(go_live.first_year[at], converted, go_live))
    }
  }
}

pub spec fn Settlement.is_true_to(self, converted: Conversion, go_live: GoLive) -> Bool {
  go_live.schedule == converted.schedule
    and are_arrears(
      @arrears, @at_cutoff, converted.history, converted.schedule, converted.rule, go_live.day,
    )
    and @balance.units == @arrears.sum(one => one.old_pay.units - one.paid.units)
    and @amounts.size == go_live.first_year.size
    and are_due(@amounts, @balance, converted, go_live)
    and @amounts.sum(amount => amount.units) == @balance.units + @unrecovered.units
    and @unrecovered >= 0
}

pub spec fn Settlement.cents_in(self, period: Period, go_live: GoLive) -> Int {
  if go_live.first_year.find(period) is some(at) and at < @amounts.size {
    @amounts[at].units
  } else {
    0
  }
}

fn limit_of(old_pay: Money, percent: Percent) -> Money {
  require old_pay >= 0
  claim result.units == (old_pay.units * percent).floor_div(100) and 0 <= result <= old_pay

  old_pay.mul_div(percent, 100, :down) else panic("a limit is no more than the pay")
}

data Spread { amounts: List<Money>, unrecovered: Money }

fn spread(balance: Money, converted: Conversion, go_live: GoLive) -> Spread {
  claim result.amounts.size == go_live.first_year.size
    and are_due(result.amounts, balance, converted, go_live)
  claim result.amounts.sum(amount => amount.units) == balance.units + result.unrecovered.units
    and result.unrecovered >= 0

  var amounts = List<Money>(), left = balance
  for at, period in go_live.first_year {
    invariant amounts.size == at and are_due(amounts, balance, converted, go_live)
    invariant left.units == balance.units - amounts.sum(amount => amount.units)
    invariant if balance >= 0 {
      left == if at == 0 { balance } else { 0 }
    } else {
      left <= 0
    }

    amount = if left >= 0 {
      left
    } else {
      max(left, -limit_of(converted.rule.old_pay(converted.history, period), go_live.percent))
    }

    proof proration.pay_is_never_negative(converted.rule, converted.history, period)
    amounts.push(amount)
    left -= amount
  }

  Spread { amounts, unrecovered: -left }
}

// `all` has the entries that were converted.
pub fn settle(converted: Conversion, all: [Entry], go_live: GoLive) -> Settlement {
  proved require have_own_lines(all), every entry in all { entry.employee == converted.employee }
  proved require converted.resolved.settles(all), go_live.schedule == converted.schedule
  claim result.at_cutoff.follows(standing_at(go_live.cutoff.instant, all))
  claim result.is_guessed
    == needs_guess_before(standing_at(go_live.cutoff.instant, all), go_live.day)
  claim result.is_true_to(converted, go_live)

  // Someone with no late entry has nothing to settle.
  claim if every entry in all { entry.entered.instant < go_live.cutoff.instant } {
    result.arrears.is_empty()
  }

  reconstruction = arrears.reconstruct_at_cutoff(all, go_live)
  is_guessed = reconstruction.guesses_before(go_live.day)
  at_cutoff = take reconstruction.history
  found =
    arrears.find(at_cutoff, converted.history, converted.schedule, converted.rule, go_live.day)
  proof no_late_entry_leaves_no_arrears(converted, all, at_cutoff, found, go_live)
  balance = found.sum(one => one.difference())
  Spread { amounts, unrecovered } = spread(balance, converted, go_live)
  Settlement { at_cutoff, is_guessed, arrears: found, balance, amounts, unrecovered }
}

// Whatever the new names are, the arrears, the balance and its settling are the same.
pub proof fn renaming_changes_no_settlement(
  a: Conversion,
  b: Conversion,
  all: [Entry],
  go_live: GoLive,
) {
  require have_own_lines(all),
    every entry in all {
      entry.employee == a.employee and entry.employee == b.employee
    }

  require a.resolved.settles(all), b.resolved.settles(all), go_live.schedule == a.schedule
  require conversion.differ_only_in_names(a, b)
  claim if settle(a, all, go_live) returns ours and settle(b, all, go_live) returns theirs {
    ours == theirs
  }
}
