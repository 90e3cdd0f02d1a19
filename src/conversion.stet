// Converts one employee's whole history.
part proofs/conversion

import ./adjustments { Adjustment, adjusted_cents_in, base_cents_in }
import ./calendar { Calendar, Period, are_consecutive }
import ./corrections { Resolved, stands }
import ./entries { Entry, have_own_lines }
import ./history { History, no_end }
import ./proration { Rule }
import ./records { Record, are_apart, are_joined, begins_break, has_right_record, has_terms_on }
import ./timeline { must_be_refused }

// Everything that's written comes from one of these, so the rules are stated here.
pub type Conversion {
  pub readonly employee: Text,
  pub readonly schedule: Calendar,
  pub readonly rule: Rule,
  pub readonly resolved: Resolved,
  pub readonly history: History,
  pub readonly periods: List<Period>,
  pub readonly records: List<Record>,
  pub readonly adjustments: List<Adjustment>,
}
  // The history is that of the entries that stand.
  claim @history.follows(@resolved.standing)
  // The periods are the calendar's, with none missing, and pay is shared between that many a year.
  claim are_consecutive(@periods) and spans(@periods, @history)
  claim every period in @periods { @schedule.has_period(period) }
  claim @rule.periods_per_year == @schedule.periods_per_year()
  // Records never overlap, and identical neighbors are joined.
  claim are_apart(@records) and are_joined(@records)
  claim every record in @records {
    record.is_well_placed(@history, @periods) and record.last <= @periods[@periods.size - 1].last
  }
  claim every period in @periods { has_right_record(period, @records, @history) }
  // Base pay plus the adjustment is the old pay, and an adjustment's row says so truly.
  claim every period in @periods {
    base_cents_in(period, @records, @rule) + adjusted_cents_in(period, @adjustments)
      == @rule.old_cents(@history, period)
  }
  claim every adjustment in @adjustments {
    @periods.has(adjustment.period)
      and adjustment.amount != 0
      and adjustment.is_true_to(@history, @records, @rule)
  }
  claim adjustments.are_in_order(@adjustments)

// Whether the periods run from the first hire to the last termination. For someone who's still
// employed, the last is wholly after the last change, so every later one is the same.
spec fn spans(periods: [Period], history: History) -> Bool {
  every spell in history.spells {
    periods.size > 0
      and periods[0].first <= spell.first
      and if spell.last == no_end {
        spell.first < periods[periods.size - 1].first
          and every stage in history.stages { stage.first < periods[periods.size - 1].first }
      } else {
        spell.last <= periods[periods.size - 1].last
      }
  }
}

fn periods_of(history: History, schedule: Calendar) -> List<Period> {
  claim are_consecutive(result) and spans(result, history)
  claim every period in result { schedule.has_period(period) }

  latest = history.spells.last() else return []
  hired = history.spells[0].first
  if latest.last != no_end { return schedule.periods(hired, latest.last) }
  last_change = max(latest.first, history.stages[history.stages.size - 1].first)
  last_changed = schedule.period_of(last_change)
  periods = schedule.periods(hired, last_changed.last + 1)
  proof calendar.periods_never_overlap(schedule, last_changed, periods[periods.size - 1])
  periods
}

pub fn convert(employee: Str, all: [Entry], schedule: Calendar, rule: Rule) -> Conversion {
  proved require have_own_lines(all), every entry in all { entry.employee == employee }
  proved require rule.periods_per_year == schedule.periods_per_year()
  claim if succeeds { result.resolved.settles(all) }
  claim if succeeds {
    result.employee == employee and result.schedule == schedule and result.rule == rule
  }

  // It's refused just when the entries that stand make no sense.
  claim fails == must_be_refused(all.filter(entry => stands(entry, all)))

  resolved = corrections.resolve(all)
  history = History.new(resolved.standing)
  periods = periods_of(history, schedule)
  built = records.build(history, periods)
  adjusted = adjustments.build(history, periods, built, rule)
  Conversion {
    employee,
    schedule,
    rule,
    resolved,
    history,
    periods,
    records: built,
    adjustments: adjusted,
  }
}

// Why a record ends. One that's ongoing has no end date, and goes on past the converted periods.
pub type Ending = change | termination | ongoing

// Whether the employee goes on working after the record's last day, on its terms, for good.
pub spec fn goes_on(record: Record, history: History) -> Bool {
  history.employs(record.last + 1) and every day in record.last + 1..no_end + 1 {
    history.employs(day) and has_terms_on(history, day, record.terms)
  }
}

pub fn Conversion.ending_of(self, record: Record) -> Ending {
  proved require @records.has(record)
  claim (result is :termination) == begins_break(@history, record.last + 1)
  claim (result is :change) == any next in @records { next.first == record.last + 1 }
  claim (result is :ongoing) == goes_on(record, @history)

  proof what_follows(self, record)
  if not @history.is_employed(record.last + 1) { return :termination }
  if record.last == @periods[@periods.size - 1].last { :ongoing } else { :change }
}

// The new system pays a record in each period that it has a day in, and an open one ever after.
pub spec fn Conversion.paid_cents_in(self, period: Period) -> Int {
  @records.sum(record => {
    is_paid = record.touches(period) or (goes_on(record, @history) and record.last < period.first)
    if is_paid { @rule.base_cents(record.terms) } else { 0 }
  }) + adjusted_cents_in(period, @adjustments)
}

// This is about every period of the calendar, including those before and after the converted ones.
pub proof fn nobody_gains_or_loses(converted: Conversion, period: Period) {
  require converted.schedule.has_period(period)
  claim converted.paid_cents_in(period) == converted.rule.old_cents(converted.history, period)

  periods = converted.periods
  prove every record in converted.records {
    not goes_on(record, converted.history) or record.last == periods[periods.size - 1].last
  } by {
    what_follows(converted, record)
  }

  prove every listed in periods {
    listed == period or listed.last < period.first or period.last < listed.first
  } by {
    calendar.periods_never_overlap(converted.schedule, listed, period)
  }

  if periods.has(period) {
    prove converted.paid_cents_in(period)
      == base_cents_in(period, converted.records, converted.rule)
        + adjusted_cents_in(period, converted.adjustments)
  } else {
    calendar.none_is_skipped(periods, period.first)
    if periods.size > 0
        and period.first > periods[periods.size - 1].last
        and converted.history.employs(no_end) {
      open_record_pays(converted, period)
    } else {
      proration.no_employment_earns_nothing(converted.rule, converted.history, period)
      prove every record in converted.records {
        not record.touches(period)
          and not (goes_on(record, converted.history) and record.last < period.first)
      }
    }
  }
}
