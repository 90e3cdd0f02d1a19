// Finds the dates and values in the export that the records don't show.
import ./calendar { Day, Span, latest_day }
import ./conversion { Conversion }
import ./corrections { Superseded, conflict }
import ./entries { Entry, have_own_lines }
import ./entry_times { Entered, utc_day }
import ./records { Record, are_apart }
import ./renames { Renames }
import ./terms { Terms }

pub type Fate =
  | superseded(winner: Entry)
  | unordered(winner: Entry)  // The winner was decided by counting a date alone as midnight.
  | tie(winner: Entry)  // The winner was entered at the same moment, and only its line decided.
  | duplicate(winner: Entry)
  | unused_void  // There was nothing for it to withdraw.
  | moved(record_start: Day)
  | joined(record_start: Day)  // The record that covers its date has this value already.
  | repeated                   // It's the same as the field's previous value.
  | no_break                   // A termination and a rehire with no day between them.
  | dropped                    // It's in no record.

pub data Loss { entry: Entry, fate: Fate }

fn has_value(terms: Terms, entry: Entry, renames: Renames) -> Bool {
  match entry.change {
    :pay(pay) => terms.pay == pay
    :hours(hours) => terms.hours == hours
    :department(department) => terms.department == renames.name_for(department)
    :hire | :termination | :void(_) => false
  }
}

// Whether someone who had only this record would see the entry's date and value. A department's
// new name counts as its value.
pub spec fn shows(record: Record, entry: Entry, converted: Conversion) -> Bool {
  day = entry.effective
  match entry.change {
    :hire => record.first == day and not converted.history.employs(day - 1)
    :termination => record.last == day and not converted.history.employs(day + 1)
    :pay(pay) => record.first == day and record.terms.pay == pay
    :hours(hours) => record.first == day and record.terms.hours == hours
    :department(department) =>
      record.first == day and record.terms.department == converted.renames.name_for(department)
    :void(_) => false
  }
}

pub spec fn is_shown(entry: Entry, converted: Conversion) -> Bool {
  any record in converted.records { shows(record, entry, converted) }
}

pub spec fn withdraws_something(void: Entry, converted: Conversion) -> Bool {
  any lost in converted.resolved.superseded {
    conflict(lost.entry, void) and lost.entry.change is not :void(_)
  }
}

// Whether an entry that stands belongs in the report.
pub spec fn is_lost(entry: Entry, converted: Conversion) -> Bool {
  if entry.change is :void(_) {
    not withdraws_something(entry, converted)
  } else {
    not is_shown(entry, converted)
  }
}

pub spec fn has_lost_to(entry: Entry, winner: Entry, converted: Conversion) -> Bool {
  any lost in converted.resolved.superseded { lost.entry == entry and lost.winner == winner }
}

// Whether the export shows that `a` came after `b`. A date alone may stand for any time of its day,
// in UTC or on the other entry's clock.
pub spec fn is_surely_after(a: Entered, b: Entered) -> Bool {
  if a.has_time and b.has_time { return a.instant > b.instant }
  a.written_day > b.written_day and utc_day(a.instant) > utc_day(b.instant)
}

// Whether the entry is really lost, and if that's to a correction, to this one and in this way.
pub spec fn Loss.is_true_to(self, converted: Conversion) -> Bool {
  match @fate {
    :duplicate(winner) => has_lost_to(@entry, winner, converted) and @entry.change == winner.change
    :tie(winner) => has_lost_to(@entry, winner, converted)
      and @entry.change != winner.change
      and @entry.entered.instant == winner.entered.instant
    :superseded(winner) => has_lost_to(@entry, winner, converted)
      and @entry.change != winner.change
      and @entry.entered.instant < winner.entered.instant
      and is_surely_after(winner.entered, @entry.entered)
    :unordered(winner) => has_lost_to(@entry, winner, converted)
      and @entry.change != winner.change
      and @entry.entered.instant < winner.entered.instant
      and not is_surely_after(winner.entered, @entry.entered)
    :unused_void | :moved(_) | :joined(_) | :repeated | :no_break | :dropped =>
      converted.resolved.standing.has(@entry)
        and is_lost(@entry, converted)
        and (@fate is :unused_void) == (@entry.change is :void(_))
  }
}

pub spec fn Loss.mentions(self, entry: Entry) -> Bool {
  @entry == entry
    or (@fate is :superseded(winner) | :unordered(winner) | :tie(winner) | :duplicate(winner)
      and winner == entry)
}

spec fn are_distinct(losses: [Loss]) -> Bool {
  every j in 0..losses.size {
    every i in 0..j { losses[i].entry.line != losses[j].entry.line }
  }
}

fn record_on(day: Day, all: [Record]) -> read Record? {
  proved require are_apart(all)

  records.first_in(Span { first: day, last: day }, all)
}

// The fate of something that holds from `first` to `last`, and isn't shown on its own date.
fn moved_or_dropped(first: Day, last: Day, all: [Record]) -> Fate {
  match all.get(all.partition_point(record => record.terms_day < first)) {
    some(record) if record.terms_day <= last => :moved(record.first)
    else => :dropped
  }
}

fn fate_of_hire(day: Day, converted: Conversion) -> Fate? {
  if converted.history.is_employed(day - 1) { return :no_break }
  if record_on(day, converted.records)?.first == day { return none }
  spell = converted.history.spell_from(day) else panic("a hire begins a spell")
  moved_or_dropped(day, spell.last, converted.records)
}

fn fate_of_termination(day: Day, converted: Conversion) -> Fate? {
  if converted.history.is_employed(day + 1) { return :no_break }
  if record_on(day, converted.records)?.last == day { none } else { :dropped }
}

// `changes` is in order of field and then date, and has no voids.
fn fate_of_term(changes: [Entry], at: Int, all: [Record], renames: Renames) -> Fate? {
  proved require are_apart(all)

  entry = changes[at]
  covering = record_on(entry.effective, all)
  if covering is some(record)
      and record.first == entry.effective
      and has_value(record.terms, entry, renames) {
    return none
  }

  if at > 0 and changes[at - 1].change == entry.change { return :repeated }
  if covering is some(record)
      and record.terms_day < entry.effective
      and has_value(record.terms, entry, renames) {
    return :joined(record.first)
  }

  last: Day = match changes[at..].first_where(later => later.change != entry.change) {
    some(next) if next.change.field() == entry.change.field() => next.effective - 1
    else => latest_day
  }

  moved_or_dropped(entry.effective, last, all)
}

// Returns none if the records show the change just as it was entered.
fn fate_of_change(changes: [Entry], at: Int, converted: Conversion) -> Fate? {
  require 0 <= at < changes.size
  claim (result is none) == is_shown(changes[at], converted)
  claim if result is some(fate) {
    fate is :moved(_) | :joined(_) | :repeated | :no_break | :dropped
  }

  match changes[at].change {
    :hire => fate_of_hire(changes[at].effective, converted)
    :termination => fate_of_termination(changes[at].effective, converted)
    :pay(_) | :hours(_) | :department(_) =>
      fate_of_term(changes, at, converted.records, converted.renames)
    :void(_) => panic("voids were left out")
  }
}

fn lost_changes(converted: Conversion) -> List<Loss> {
  claim every entry in converted.resolved.standing {
    entry.change is :void(_)
      or is_shown(entry, converted)
      or any loss in result { loss.entry == entry }
  }

  claim every loss in result {
    loss.is_true_to(converted)
      and loss.entry.change is not :void(_)
      and converted.resolved.standing.has(loss.entry)
  }

  claim are_distinct(result)

  changes = converted.resolved.standing
    .filter(entry => entry.change is not :void(_))
    .sorted_by(entry => (Int(entry.change.field()), entry.effective))
  prove have_own_lines(changes)
  var losses = List<Loss>()
  for at, entry in changes {
    invariant every loss in losses { loss.is_true_to(converted) and changes[..at].has(loss.entry) }
    invariant every done in changes[..at] {
      is_shown(done, converted) or any loss in losses { loss.entry == done }
    }

    if fate_of_change(changes, at, converted) is some(fate) { losses.push(Loss { entry, fate }) }
  }

  losses
}

// Whether one is a date alone, and the other a time on that date, as written or in UTC.
fn are_unordered(a: Entered, b: Entered) -> Bool {
  a.has_time != b.has_time and entry_times.share_a_date(a, b)
}

fn loss_of(lost: Superseded) -> Loss {
  fate: Fate = if lost.entry.change == lost.winner.change {
    :duplicate(lost.winner)
  } else if lost.entry.entered.instant == lost.winner.entered.instant {
    :tie(lost.winner)
  } else if are_unordered(lost.entry.entered, lost.winner.entered) {
    :unordered(lost.winner)
  } else {
    :superseded(lost.winner)
  }

  Loss { entry: lost.entry, fate }
}

// A void that withdrew nothing may have the wrong date, and so have left a mistake standing.
fn unused_voids(converted: Conversion) -> List<Loss> {
  claim every entry in converted.resolved.standing {
    if entry.change is :void(_) and is_lost(entry, converted) {
      any loss in result { loss.entry == entry }
    }
  }

  claim every loss in result { loss.is_true_to(converted) and loss.fate is :unused_void }
  claim are_distinct(result)

  withdrawn = converted.resolved.superseded.filter(lost => lost.entry.change is not :void(_))
  used_lines = Set.of(withdrawn.map(lost => lost.winner.line))

  // A line names one entry, so the entry on a winner's line is that winner.
  prove every lost in withdrawn {
    every entry in converted.resolved.standing {
      entry.line != lost.winner.line or entry == lost.winner
    }
  }

  prove every entry in converted.resolved.standing {
    used_lines.has(entry.line) == withdraws_something(entry, converted)
  }

  converted.resolved.standing
    .filter(entry => entry.change is :void(_) and not used_lines.has(entry.line))
    .map(entry => Loss { entry, fate: :unused_void })
}

pub fn find(converted: Conversion) -> List<Loss> {
  // Every entry that lost to a correction is reported.
  claim every lost in converted.resolved.superseded {
    any loss in result { loss.entry == lost.entry }
  }

  // So is every other change that no record shows, and every void that withdraws nothing.
  claim every entry in converted.resolved.standing {
    if is_lost(entry, converted) {
      any loss in result { loss.entry == entry }
    }
  }

  // So no line goes missing: each shows in a record, has a loss, or is named as a loss's winner.
  claim every entry in converted.resolved.standing {
    is_shown(entry, converted) or any loss in result { loss.mentions(entry) }
  }

  // Nothing else is, and each line is there once, in the export's order.
  claim every loss in result { loss.is_true_to(converted) }
  claim every i in 1..result.size { result[i - 1].entry.line < result[i].entry.line }

  corrected = converted.resolved.superseded.map(lost => loss_of(lost))
  all = corrected + unused_voids(converted) + lost_changes(converted)
  prove are_distinct(all)
  all.sorted_by(loss => loss.entry.line)
}
