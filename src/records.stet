// The new system's employment records, each of which has one set of terms for whole periods.
// A span here is one period, or a run of periods in which nothing changes and so acts like one.
import ./calendar { Day, Span, are_consecutive }
import ./history { History, Stage }
import ./renames { Renames }
import ./terms { Terms }

// `terms_day` is the first day employed in the record, which is the day that its terms come from.
// The department has its new name, so two that end up with one name are the same here.
pub data Record { first: Day, last: Day, terms_day: Day, terms: Terms }
  where first <= terms_day <= last

pub spec fn begins_break(history: History, day: Int) -> Bool {
  history.employs(day - 1) and not history.employs(day)
}

// A record that bridged a break, or closed one up, would have to cover the break's first day.
pub spec fn Record.keeps_breaks(self, history: History) -> Bool {
  every day in @first..@last + 1 { not begins_break(history, day) }
}

pub spec fn Record.touches(self, span: Span) -> Bool { @first <= span.last and span.first <= @last }

pub spec fn is_first_day_employed(history: History, span: Span, day: Int) -> Bool {
  span.first <= day <= span.last
    and history.employs(day)
    and every earlier in span.first..day { not history.employs(earlier) }
}

pub spec fn has_terms_on(history: History, renames: Renames, day: Int, terms: Terms) -> Bool {
  if history.stage_number(day) < 0 { return false }
  stage = history.stages[history.stage_number(day)]
  terms.pay == stage.pay
    and terms.hours == stage.hours
    and stage.department is some(name)
    and terms.department == renames.name_for(name)
}

// A span gets a record if it has a day of employment, unless a break begins on its first day.
pub spec fn needs_record(history: History, span: Span) -> Bool {
  not begins_break(history, span.first)
    and any day in span.first..span.last + 1 { history.employs(day) }
}

// The record for one span, before any joining. It belongs to the span's first spell, and ends with
// that spell. A rehire later in the span has to wait for the next.
pub fn record_for(history: History, renames: Renames, span: Span) -> Record? {
  claim (result is not none) == needs_record(history, span)
  claim if result is some(record) { record.first == span.first and record.last <= span.last }
  claim if result is some(record) {
    record.last == span.last or begins_break(history, record.last + 1)
  }

  claim if result is some(record) {
    history.employs(record.last) and record.keeps_breaks(history)
  }

  claim if result is some(record) { is_first_day_employed(history, span, record.terms_day) }
  claim if result is some(record) {
    has_terms_on(history, renames, record.terms_day, record.terms)
  }

  spell = try history.spell_from(span.first - 1)
  if spell.last < span.first or spell.first > span.last { return none }
  terms_day = max(span.first, spell.first)
  prove history.employs(terms_day)
  some(Stage { pay, hours, department: some(name), .. }) =
    history.stage_on(terms_day) else panic("someone who's employed has terms")
  terms = Terms { pay, hours, department: renames.name_for(name) }
  Record { first: span.first, last: min(span.last, spell.last), terms_day, terms }
}

pub spec fn are_apart(records: [Record]) -> Bool {
  every j in 0..records.size {
    every i in 0..j { records[i].last < records[j].first }
  }
}

// The first record that has a day in the span.
pub fn first_in(span: Span, all: [Record]) -> read Record? {
  proved require are_apart(all)
  claim match result {
    some(found) => all.has(found) and found.touches(span) and every other in all {
      other == found or other.last < span.first or found.last < other.first
    }
    none => every record in all { not record.touches(span) }
  }

  record = try all.get(all.partition_point(each => each.last < span.first))
  if record.first <= span.last { record } else { none }
}

pub spec fn are_joined(records: [Record]) -> Bool {
  every i in 1..records.size {
    records[i - 1].last + 1 < records[i].first or records[i - 1].terms != records[i].terms
  }
}

pub spec fn has_right_terms(
  record: Record,
  history: History,
  renames: Renames,
  span: Span,
) -> Bool {
  any day in span.first..span.last + 1 {
    is_first_day_employed(history, span, day) and has_terms_on(history, renames, day, record.terms)
  }
}

// A record bridges no break, and begins on the first day of a span. It ends on a day of
// employment, which is the last of a span or the last of a spell.
pub spec fn Record.is_well_placed(self, history: History, spans: [Span]) -> Bool {
  @keeps_breaks(history)
    and any span in spans { span.first == @first }
    and history.employs(@last)
    and (begins_break(history, @last + 1) or any span in spans { span.last == @last })
}

// A span has the one record that it needs, with the terms of its first day of employment.
pub spec fn has_right_record(
  span: Span,
  records: [Record],
  history: History,
  renames: Renames,
) -> Bool {
  records.count(record => record.touches(span)) == Int(needs_record(history, span))
    and every record in records {
      if record.touches(span) { has_right_terms(record, history, renames, span) }
    }
}

pub fn build(history: History, renames: Renames, spans: [Span]) -> List<Record> {
  proved require are_consecutive(spans)
  claim are_apart(result) and are_joined(result)
  claim every record in result { record.is_well_placed(history, spans) }
  claim every span in spans { has_right_record(span, result, history, renames) }

  // Nothing reaches outside those spans.
  claim every record in result { record.last <= spans[spans.size - 1].last }

  var records = List<Record>()
  for at, span in spans {
    invariant every record in records { at > 0 and record.last <= spans[at - 1].last }

    // Each span so far has the one record that it needs, even after joining.
    invariant every done in spans[..at] {
      records.count(record => record.touches(done))
        == if needs_record(history, done) { 1 } else { 0 }
    }

    next = record_for(history, renames, span) else continue
    if records.last() is some(latest)
        and latest.last + 1 == next.first
        and latest.terms == next.terms {
      records[records.size - 1].last = next.last
    } else {
      records.push(next)
    }
  }

  records
}
