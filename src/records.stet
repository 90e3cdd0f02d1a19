// The new system's employment records, each of which has one set of terms for whole periods.
import ./calendar { Day, Period, are_consecutive }
import ./history { History }
import ./terms { Terms }

// `terms_day` is the first day employed in the record, which is the day that its terms come from.
pub data Record { first: Day, last: Day, terms_day: Day, terms: Terms }
  where first <= terms_day <= last

pub spec fn begins_break(history: History, day: Int) -> Bool {
  history.employs(day - 1) and not history.employs(day)
}

// A record that bridged a break, or closed one up, would have to cover the break's first day.
pub spec fn Record.keeps_breaks(self, history: History) -> Bool {
  every day in @first..@last + 1 { not begins_break(history, day) }
}

pub spec fn Record.touches(self, period: Period) -> Bool {
  @first <= period.last and period.first <= @last
}

pub spec fn is_first_day_employed(history: History, period: Period, day: Int) -> Bool {
  period.first <= day <= period.last
    and history.employs(day)
    and every earlier in period.first..day { not history.employs(earlier) }
}

pub spec fn has_terms_on(history: History, day: Int, terms: Terms) -> Bool {
  history.stage_number(day) >= 0 and history.stages[history.stage_number(day)].terms == terms
}

// A period gets a record if it has a day of employment, unless a break begins on its first day.
pub spec fn needs_record(history: History, period: Period) -> Bool {
  not begins_break(history, period.first)
    and any day in period.first..period.last + 1 { history.employs(day) }
}

// The record for one period, before any joining. It belongs to the period's first spell, and ends
// with that spell. A rehire later in the period has to wait for the next.
pub fn record_for(history: History, period: Period) -> Record? {
  claim (result is not none) == needs_record(history, period)
  claim if result is some(record) { record.first == period.first and record.last <= period.last }
  claim if result is some(record) {
    record.last == period.last or begins_break(history, record.last + 1)
  }

  claim if result is some(record) {
    history.employs(record.last) and record.keeps_breaks(history)
  }

  claim if result is some(record) { is_first_day_employed(history, period, record.terms_day) }
  claim if result is some(record) { has_terms_on(history, record.terms_day, record.terms) }

  spell = try history.spell_from(period.first - 1)
  if spell.last < period.first or spell.first > period.last { return none }
  terms_day = max(period.first, spell.first)
  prove history.employs(terms_day)
  last = min(period.last, spell.last)
  Record { first: period.first, last, terms_day, terms: history.terms_on(terms_day) }
}

pub spec fn are_apart(records: [Record]) -> Bool {
  every j in 0..records.size {
    every i in 0..j { records[i].last < records[j].first }
  }
}

pub spec fn are_joined(records: [Record]) -> Bool {
  every i in 1..records.size {
    records[i - 1].last + 1 < records[i].first or records[i - 1].terms != records[i].terms
  }
}

pub spec fn has_right_terms(record: Record, history: History, period: Period) -> Bool {
  any day in period.first..period.last + 1 {
    is_first_day_employed(history, period, day) and has_terms_on(history, day, record.terms)
  }
}

// A record bridges no break, and begins on the first day of a period. It ends on a day of
// employment, which is the last of a period or the last of a spell.
pub spec fn Record.is_well_placed(self, history: History, periods: [Period]) -> Bool {
  @keeps_breaks(history)
    and any period in periods { period.first == @first }
    and history.employs(@last)
    and (begins_break(history, @last + 1) or any period in periods { period.last == @last })
}

// A period has the one record that it needs, with the terms of its first day of employment.
pub spec fn has_right_record(period: Period, records: [Record], history: History) -> Bool {
  records.count(record => record.touches(period)) == Int(needs_record(history, period))
    and every record in records {
      if record.touches(period) { has_right_terms(record, history, period) }
    }
}

pub fn build(history: History, periods: [Period]) -> List<Record> {
  proved require are_consecutive(periods)
  claim are_apart(result) and are_joined(result)
  claim every record in result { record.is_well_placed(history, periods) }
  claim every period in periods { has_right_record(period, result, history) }

  // Nothing reaches outside those periods.
  claim every record in result { record.last <= periods[periods.size - 1].last }

  var records = List<Record>()
  for at, period in periods {
    invariant every record in records { at > 0 and record.last <= periods[at - 1].last }

    invariant every done in periods[..at] {
      records.count(record => record.touches(done))
        == if needs_record(history, done) { 1 } else { 0 }
    }

    next = record_for(history, period) else continue
    if records.last() is some(latest)
        and latest.last + 1 == next.first
        and latest.terms == next.terms {
      records[records.size - 1].last = next.last
    } else {
      records.push(next)
    }
  }

  records
}
