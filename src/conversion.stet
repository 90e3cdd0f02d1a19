// Converts one employee's whole history.
part proofs/conversion

import ./adjustments { Adjustment, adjusted_cents_in, base_cents_in }
import ./calendar { Calendar, Period, Span, are_in_period_order, latest_day }
import ./corrections { Resolved, stands }
import ./entries { Entry, have_own_lines }
import ./history { History, no_end }
import ./proration { Rule }
import ./records { Record, are_apart, are_joined, begins_break, has_right_record, has_terms_on }
import ./renames { Renames }
import ./stretches { Stretches, is_steady_around }
import ./timeline { must_be_refused }

// Everything that's written comes from one of these, so the rules are stated here.
pub type Conversion {
  pub readonly employee: Text,
  pub readonly schedule: Calendar,
  pub readonly rule: Rule,
  pub readonly renames: Renames,
  pub readonly resolved: Resolved,
  pub readonly history: History,
  pub readonly stretches: Stretches,
  pub readonly records: List<Record>,
  pub readonly adjustments: List<Adjustment>,
}
  // The history is that of the entries that stand.
  claim @history.follows(@resolved.standing) and @history.has_terms_while_employed()
  // The stretches are of the calendar's periods, and pay is shared between that many a year.
  claim @stretches.fit(@history, @schedule) and reach_over(@stretches.all, @history)
  claim @rule.periods_per_year == @schedule.periods_per_year()
  // Records never overlap, and identical neighbors are joined.
  claim are_apart(@records) and are_joined(@records)
  claim every record in @records {
    record.is_well_placed(@history, @stretches.all)
      and record.last <= @stretches.all[@stretches.all.size - 1].last
  }
  claim every span in @stretches.all { has_right_record(span, @records, @history, @renames) }
  // Base pay plus the adjustment is the old pay, and an adjustment's row says so truly. For the
  // periods of a steady stretch, see `nobody_gains_or_loses`.
  claim every period in @stretches.periods {
    base_cents_in(period, @records, @rule) + adjusted_cents_in(period, @adjustments)
      == @rule.old_cents(@history, period)
  }
  claim every adjustment in @adjustments {
    @stretches.periods.has(adjustment.period)
      and adjustment.amount != 0
      and adjustment.is_true_to(@history, @records, @rule)
  }
  claim are_in_period_order(@adjustments, one => one.period)

// Whether they run from the first hire to the last termination. For someone who's still employed,
// the last is wholly after the last change, so every later period is the same.
spec fn reach_over(spans: [Span], history: History) -> Bool {
  every spell in history.spells {
    spans.size > 0
      and spans[0].first <= spell.first
      and if spell.last == no_end {
        spell.first < spans[spans.size - 1].first
          and every stage in history.stages { stage.first < spans[spans.size - 1].first }
      } else {
        spell.last <= spans[spans.size - 1].last
      }
  }
}

fn stretches_of(history: History, schedule: Calendar) -> Stretches {
  claim result.fit(history, schedule) and reach_over(result.all, history)

  latest = history.spells.last() else return Stretches {}
  hired = history.spells[0].first
  if latest.last != no_end {
    return stretches.divide(history, schedule, hired, latest.last)
  }

  last_change = max(latest.first, history.stages[history.stages.size - 1].first)
  last_changed = schedule.period_of(last_change)
  divided = stretches.divide(history, schedule, hired, last_changed.last + 1)
  prove every one in divided.periods {
    one == last_changed or one.last < last_changed.first or last_changed.last < one.first
  } by {
    calendar.periods_never_overlap(schedule, one, last_changed)
  }

  divided
}

pub fn convert(
  employee: Str,
  all: [Entry],
  schedule: Calendar,
  rule: Rule,
  renames: Renames = Renames(),
) -> Conversion {
  proved require have_own_lines(all), every entry in all { entry.employee == employee }
  proved require rule.periods_per_year == schedule.periods_per_year()
  claim if succeeds { result.resolved.settles(all) }
  claim if succeeds {
    result.employee == employee
      and result.schedule == schedule
      and result.rule == rule
      and identical(result.renames, renames)
  }

  // It's refused just when the entries that stand make no sense.
  claim fails == must_be_refused(all.filter(entry => stands(entry, all)))

  resolved = corrections.resolve(all)
  history = History.new(resolved.standing)
  divided = stretches_of(history, schedule)
  built = records.build(history, renames, divided.all)
  adjusted = adjustments.build(history, divided.periods, built, rule)
  Conversion {
    employee,
    schedule,
    rule,
    renames,
    resolved,
    history,
    stretches: divided,
    records: built,
    adjustments: adjusted,
  }
}

// Why a record ends. One that's ongoing has no end date, and goes on past the converted periods.
pub type Ending = change | termination | ongoing

// Whether the employee goes on working after the record's last day, on its terms, for good.
pub spec fn goes_on(record: Record, history: History, renames: Renames) -> Bool {
  history.employs(record.last + 1) and every day in record.last + 1..latest_day + 1 {
    history.employs(day) and has_terms_on(history, renames, day, record.terms)
  }
}

pub fn Conversion.ending_of(self, record: Record) -> Ending {
  proved require @records.has(record)
  claim (result is :termination) == begins_break(@history, record.last + 1)
  claim (result is :change) == any next in @records { next.first == record.last + 1 }
  claim (result is :ongoing) == goes_on(record, @history, @renames)

  proof what_follows(self, record)
  if not @history.is_employed(record.last + 1) { return :termination }
  if record.last == @stretches.all[@stretches.all.size - 1].last { :ongoing } else { :change }
}

// The new system pays a record in each period that it has a day in, and an open one ever after.
pub spec fn Conversion.pays(self, record: Record, period: Period) -> Bool {
  record.touches(period) or (goes_on(record, @history, @renames) and record.last < period.first)
}

pub spec fn Conversion.new_base_cents_in(self, period: Period) -> Int {
  @records.sum(record => if @pays(record, period) { @rule.base_cents(record.terms) } else { 0 })
}

// All that the new system pays for a period.
pub spec fn Conversion.new_cents_in(self, period: Period) -> Int {
  @new_base_cents_in(period) + adjusted_cents_in(period, @adjustments)
}

pub spec fn Conversion.pays_record_in(self, period: Period) -> Bool {
  any record in @records { @pays(record, period) }
}

pub fn Conversion.has_record_in(self, period: Period) -> Bool {
  claim result == @pays_record_in(period)

  prove every record in @records {
    not goes_on(record, @history, @renames)
      or record.last == @stretches.all[@stretches.all.size - 1].last
  } by {
    what_follows(self, record)
  }

  latest = @records.last() else return false
  if latest.last < period.first { return @ending_of(latest) is :ongoing }
  records.first_in(period, @records) is not none
}

// The type's claim is about stretches, and this is about each period up to the end of the last.
pub proof fn each_period_has_its_record(converted: Conversion, period: Period) {
  require converted.schedule.has_period(period)
  require any span in converted.stretches.all { period.first <= span.last }
  claim has_right_record(period, converted.records, converted.history, converted.renames)

  history = converted.history
  spans = converted.stretches.all
  stretches.place_of(converted.stretches, history, converted.schedule, period)
  if spans.first_where(span => is_steady_around(period, span, history)) is some(span) {
    steady_period_shares_a_record(converted, span, period)
  } else if not converted.stretches.periods.has(period) {
    prove every record in converted.records { not record.touches(period) }
  }
}

// This is about every period of the calendar, including those before and after the converted ones.
pub proof fn nobody_gains_or_loses(converted: Conversion, period: Period) {
  require converted.schedule.has_period(period)
  claim converted.new_cents_in(period) == converted.rule.old_cents(converted.history, period)

  history = converted.history
  spans = converted.stretches.all
  prove every record in converted.records {
    not goes_on(record, history, converted.renames) or record.last == spans[spans.size - 1].last
  } by {
    what_follows(converted, record)
  }

  if converted.stretches.periods.has(period) { return }  // The type's claim covers these.
  stretches.place_of(converted.stretches, history, converted.schedule, period)
  if spans.first_where(span => is_steady_around(period, span, history)) is some(span) {
    steady_period_shares_a_record(converted, span, period)
    steady_period_is_paid(converted, period)
  } else if spans.size > 0
      and period.first > spans[spans.size - 1].last
      and history.employs(latest_day) {
    open_record_pays(converted, period)
  } else {
    proration.no_employment_earns_nothing(converted.rule, history, period)
    prove every record in converted.records { not converted.pays(record, period) }
  }
}

// Whether the two were converted alike, except perhaps for their departments' new names.
pub spec fn differ_only_in_names(a: Conversion, b: Conversion) -> Bool {
  a.history == b.history
    and a.stretches == b.stretches
    and a.schedule == b.schedule
    and a.rule == b.rule
}

// Whatever the new names are, the same entries give the same adjustments.
pub proof fn renaming_changes_no_adjustment(
  employee: Str,
  all: [Entry],
  schedule: Calendar,
  rule: Rule,
  ours: Renames,
  theirs: Renames,
) {
  require have_own_lines(all), every entry in all { entry.employee == employee }
  require rule.periods_per_year == schedule.periods_per_year()
  claim if convert(employee, all, schedule, rule, ours) returns a
      and convert(employee, all, schedule, rule, theirs) returns b {
    differ_only_in_names(a, b) and a.adjustments == b.adjustments
  }

  if convert(employee, all, schedule, rule, ours) returns a
      and convert(employee, all, schedule, rule, theirs) returns b {
    same_adjustments(a, b)
  }
}
