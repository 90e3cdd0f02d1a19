// Lemmas about where a conversion's records end, about the periods that it doesn't list, and about
// two conversions that differ only in their departments' new names.
part of conversion

proof fn what_follows(converted: Conversion, record: Record) {
  require converted.records.has(record)

  spec spans = converted.stretches.all
  spec history = converted.history
  spec is_last = record.last == spans[spans.size - 1].last
  claim goes_on(record, history, converted.renames)
    == (history.employs(record.last + 1) and is_last)
  claim (any next in converted.records { next.first == record.last + 1 })
    == (history.employs(record.last + 1) and not is_last)

  if history.employs(record.last + 1) {
    if is_last {
      last_record_goes_on(converted, record)
    } else {
      earlier_record_is_replaced(converted, record)
    }
  }
}

proof fn last_record_goes_on(converted: Conversion, record: Record) {
  require converted.records.has(record), converted.history.employs(record.last + 1)
  require record.last == converted.stretches.all[converted.stretches.all.size - 1].last
  claim goes_on(record, converted.history, converted.renames)

  history = converted.history
  last_span = converted.stretches.all[converted.stretches.all.size - 1]

  // The last stretch is wholly after the last change, so its terms are the final ones.
  prove every day in last_span.first..latest_day + 1 {
    history.stage_number(day) == history.stages.size - 1
  }
}

proof fn earlier_record_is_replaced(converted: Conversion, record: Record) {
  require converted.records.has(record), converted.history.employs(record.last + 1)
  require record.last != converted.stretches.all[converted.stretches.all.size - 1].last
  claim any next in converted.records { next.first == record.last + 1 }
  claim not goes_on(record, converted.history, converted.renames)

  history = converted.history
  at = converted.stretches.all.find_where(span => span.last == record.last) else 0
  next_span = converted.stretches.all[at + 1]
  prove next_span.first == record.last + 1
  prove records.needs_record(history, next_span)
  prove has_right_record(next_span, converted.records, history, converted.renames)
  next = converted.records.first_where(each => each.touches(next_span)) else record
  prove next.touches(next_span) and next.first == next_span.first
  prove has_terms_on(history, converted.renames, next_span.first, next.terms)
}

proof fn steady_period_shares_a_record(converted: Conversion, span: Span, period: Period) {
  require converted.stretches.all.has(span), is_steady_around(period, span, converted.history)
  claim has_right_record(period, converted.records, converted.history, converted.renames)
  claim converted.history.is_steady(period.first, period.last)

  history = converted.history
  prove has_right_record(span, converted.records, history, converted.renames)
  prove every record in converted.records { record.touches(period) == record.touches(span) }
  prove records.needs_record(history, period) == history.employs(period.first)
}

proof fn steady_period_is_paid(converted: Conversion, period: Period) {
  require converted.schedule.has_period(period),
    converted.history.is_steady(period.first, period.last)
  require has_right_record(period, converted.records, converted.history, converted.renames)
  claim base_cents_in(period, converted.records, converted.rule)
    == converted.rule.old_cents(converted.history, period)

  history = converted.history
  if converted.records.first_where(each => each.touches(period)) is some(record) {
    adjustments.one_record_pays(period, converted.records, converted.rule, record)
    proration.a_week_has_a_counted_day(converted.rule, period)
    proration.steady_pay_needs_no_adjustment(converted.rule, history, period, record.terms)
  } else {
    proration.no_employment_earns_nothing(converted.rule, history, period)
  }
}

proof fn open_record_pays(converted: Conversion, period: Period) {
  require converted.history.employs(latest_day), converted.schedule.has_period(period)
  require period.first > converted.stretches.all[converted.stretches.all.size - 1].last
  claim converted.new_cents_in(period) == converted.rule.old_cents(converted.history, period)

  history = converted.history
  all = converted.records
  last_span = converted.stretches.all[converted.stretches.all.size - 1]
  prove every day in last_span.first..latest_day + 1 { history.employs(day) }
  prove has_right_record(last_span, all, history, converted.renames)
    and records.needs_record(history, last_span)
  if all.first_where(each => each.touches(last_span)) is some(open) {
    last_record_goes_on(converted, open)
    prove every record in all { converted.pays(record, period) == record.touches(last_span) } by {
      what_follows(converted, record)
    }

    prove adjusted_cents_in(period, converted.adjustments) == 0
    proration.a_week_has_a_counted_day(converted.rule, period)
    proration.steady_pay_needs_no_adjustment(converted.rule, history, period, open.terms)
  }
}

pub proof fn same_adjustments(a: Conversion, b: Conversion) {
  require differ_only_in_names(a, b)
  claim a.adjustments == b.adjustments

  prove every one in a.adjustments { b.adjustments.has(one) } by { adjustment_is_shared(a, b, one) }
  prove every one in b.adjustments { a.adjustments.has(one) } by { adjustment_is_shared(b, a, one) }

  calendar.same_rows_in_order(a.adjustments, b.adjustments, one => one.period)
}

proof fn adjustment_is_shared(a: Conversion, b: Conversion, one: Adjustment) {
  require differ_only_in_names(a, b), a.adjustments.has(one)
  claim b.adjustments.has(one)

  period = one.period
  prove has_right_record(period, a.records, a.history, a.renames)
  prove has_right_record(period, b.records, b.history, b.renames)
  if a.records.first_where(each => each.touches(period)) is some(ours)
      and b.records.first_where(each => each.touches(period)) is some(theirs) {
    adjustments.one_record_pays(period, a.records, a.rule, ours)
    adjustments.one_record_pays(period, b.records, b.rule, theirs)
  }

  prove base_cents_in(period, a.records, a.rule) == base_cents_in(period, b.records, b.rule)
  prove any other in b.adjustments { other.period == period }
}

pub proof fn same_periods_have_records(a: Conversion, b: Conversion, period: Period) {
  require differ_only_in_names(a, b), a.schedule.has_period(period)
  claim a.pays_record_in(period) == b.pays_record_in(period)

  when_a_record_is_paid(a, period)
  when_a_record_is_paid(b, period)
}

proof fn when_a_record_is_paid(converted: Conversion, period: Period) {
  require converted.schedule.has_period(period)

  spec spans = converted.stretches.all
  spec history = converted.history
  claim converted.pays_record_in(period)
    == if any span in spans { period.first <= span.last } {
      records.needs_record(history, period)
    } else {
      spans.size > 0
        and records.needs_record(history, spans[spans.size - 1])
        and history.employs(spans[spans.size - 1].last + 1)
        and history.employs(latest_day)
    }

  prove every record in converted.records {
    goes_on(record, history, converted.renames)
      == (history.employs(record.last + 1) and record.last == spans[spans.size - 1].last)
  } by {
    what_follows(converted, record)
  }

  if spans.any(span => period.first <= span.last) {
    each_period_has_its_record(converted, period)
  } else if spans.size > 0 {
    prove has_right_record(spans[spans.size - 1], converted.records, history, converted.renames)
  }
}
