// What the old system says about one employee on each day, once corrections are resolved.
part proofs/history

import ./calendar { Day, latest_day }
import ./corrections { have_no_conflicts }
import ./entries { Change, Entry }
import ./problems { Problem }
import ./terms { Pay, WeeklyHours, YearlyMicros }
import ./timeline {
  has_all_terms, has_pay_and_hours, holds_on, is_employed_on, is_out_of_turn, is_set_by,
  must_be_refused, needs_guess_before,
}

// The last day of a spell that hasn't ended.
pub const no_end: Day = latest_day

// An unbroken run of days in employment, including both of these.
pub data Spell { first: Day, last: Day } where first <= last

// Values that hold until the next stage begins, even across a break in employment. Pay doesn't
// depend on the department, so the first stage doesn't wait for one.
pub data Stage { first: Day, pay: Pay, hours: WeeklyHours, department: Text? }

pub fn Stage.yearly_micros(self) -> YearlyMicros { @pay.yearly_micros(@hours) }

pub type History { pub readonly spells: List<Spell>, pub readonly stages: List<Stage> }
  claim have_breaks_between(@spells)
  claim are_sorted_by_first_day(@stages)

pub spec fn have_breaks_between(spells: [Spell]) -> Bool {
  every j in 0..spells.size {
    every i in 0..j { spells[i].last + 1 < spells[j].first }
  }
}

pub spec fn are_sorted_by_first_day(stages: [Stage]) -> Bool {
  every j in 0..stages.size {
    every i in 0..j { stages[i].first <= stages[j].first }
  }
}

pub spec fn covers(spells: [Spell], day: Int) -> Bool {
  any spell in spells { spell.first <= day <= spell.last }
}

pub spec fn History.employs(self, day: Int) -> Bool { covers(@spells, day) }

pub spec fn are_spells_of(spells: [Spell], standing: [Entry]) -> Bool {
  every day: Day { covers(spells, day) == is_employed_on(standing, day) }
}

pub spec fn Stage.is_true_on(self, day: Int, standing: [Entry]) -> Bool {
  holds_on(standing, :pay(@pay), day)
    and holds_on(standing, :hours(@hours), day)
    and match @department {
      some(name) => holds_on(standing, :department(name), day)
      none => not is_set_by(standing, :department, day)
    }
}

// On each day, the last stage that has begun has the values that hold, once pay and hours are set.
pub spec fn are_stages_of(stages: [Stage], standing: [Entry]) -> Bool {
  every day: Day {
    begun = stages.count(stage => stage.first <= day)
    (begun > 0) == has_pay_and_hours(standing, day)
      and (begun == 0 or stages[begun - 1].is_true_on(day, standing))
  }
}

pub spec fn History.follows(self, standing: [Entry]) -> Bool {
  are_spells_of(@spells, standing) and are_stages_of(@stages, standing)
}

// Whether pay, hours and a department are all in force.
pub spec fn History.has_terms(self, day: Int) -> Bool {
  @stage_number(day) >= 0 and @stages[@stage_number(day)].department is not none
}

pub spec fn History.has_terms_while_employed(self) -> Bool {
  every day: Day {
    if @employs(day) { @has_terms(day) }
  }
}

// Takes the entries that stand for one employee, in any order.
pub fn History.new(standing: [Entry]) -> History {
  proved require have_no_conflicts(standing)
  proved require every entry in standing { entry.employee == standing[0].employee }

  claim fails == must_be_refused(standing)
  claim if succeeds {
    result.follows(standing) and result.has_terms_while_employed()
  }

  events = in_date_order(standing)
  proof order_is_ignored(events, standing)
  Employment { spells, first_ignored } = employment_of(events)
  history = History { spells, stages: stages_of(events) }

  // This comes first, so that the earliest mistake is the one that's named.
  if events.first_where(event => event.change is :hire | :termination) is some(first)
      and first.change is :hire
      and history.stage_on(first.effective)?.department is none {
    prove standing.has(first) and not has_all_terms(standing, first.effective)
    fail missing_terms(events, first)
  }

  if first_ignored is some(event) { fail out_of_turn(event) }

  // Without this, a mistyped employee would pass for someone whose hire was withdrawn.
  if standing.first() is some(entry) and not standing.any(each => each.change.field() == :hire) {
    fail Problem { line: entry.line, message: "this employee has no hire" }
  }

  proof terms_last_from_the_first_hire(history, standing)
  history
}

// `first_guess` is the first day on which a hire or a termination is ignored, or someone is
// employed without pay or hours. It's none if there's no such day.
pub data Reconstruction { history: History, first_guess: Day? }

pub fn Reconstruction.guesses_before(self, until: Day) -> Bool {
  @first_guess is some(day) and day < until
}

// What the old system went by when it had only these entries. They needn't make sense by
// themselves, so nothing is refused, and someone may be employed before they have terms.
pub fn reconstruct(standing: [Entry]) -> Reconstruction {
  proved require have_no_conflicts(standing)
  proved require every entry in standing { entry.employee == standing[0].employee }
  claim result.history.follows(standing)
  claim every until: Day {
    result.guesses_before(until) == needs_guess_before(standing, until)
  }

  events = in_date_order(standing)
  proof order_is_ignored(events, standing)
  Employment { spells, first_ignored } = employment_of(events)
  stages = stages_of(events)
  var first_guess: Day? = first_ignored?.effective
  if spells.first() is some(spell) and (stages.is_empty() or stages[0].first > spell.first) {
    prove stages.count(stage => stage.first <= spell.first) == 0
    prove is_employed_on(standing, spell.first) and not has_pay_and_hours(standing, spell.first)
    first_guess = min(first_guess else spell.first, spell.first)
  }

  Reconstruction { history: History { spells, stages }, first_guess }
}

// On one day a hire sorts before a termination, so that a spell can be a single day.
fn in_date_order(standing: [Entry]) -> List<Entry> {
  standing.sorted_by(entry => (entry.effective, Int(entry.change.field())))
}

data Employment { spells: List<Spell>, first_ignored: Entry? }

// Ignores each hire or termination that's out of turn.
fn employment_of(events: [Entry]) -> Employment {
  proved require is_chronological(events)
  claim (result.first_ignored is not none) == any event in events { is_out_of_turn(events, event) }
  claim if result.first_ignored is some(first) {
    events.has(first) and is_out_of_turn(events, first) and every event in events {
      first.effective <= event.effective or not is_out_of_turn(events, event)
    }
  }

  claim have_breaks_between(result.spells) and are_spells_of(result.spells, events)

  claim if result.first_ignored is none and result.spells.size > 0 {
    events.first_where(event => event.change is :hire | :termination) is some(first)
      and first.change is :hire
      and first.effective == result.spells[0].first
  }

  var spells = List<Spell>(), first_ignored: Entry? = none
  for at, event in events {
    invariant first_ignored is not none
      or match events[..at].first_where(done => done.change is :hire | :termination) {
        some(first) =>
          first.change is :hire and spells.size > 0 and first.effective == spells[0].first
        none => spells.is_empty()
      }

    invariant have_breaks_between(spells) and are_spells_of(spells, events[..at])
    invariant (first_ignored is not none)
      == any done in events[..at] { is_out_of_turn(events, done) }

    proof effect_of_event(events, at)
    day = event.effective
    latest = spells.last()
    if event.change is :hire {
      if latest?.last == no_end {
        first_ignored = first_ignored else event
      } else if latest is some(spell) and day <= spell.last + 1 {
        spells[spells.size - 1].last = no_end  // No day was missed, so there's no break.
      } else {
        spells.push(Spell { first: day, last: no_end })
      }
    } else if event.change is :termination {
      if latest?.last != no_end {
        first_ignored = first_ignored else event
      } else {
        spells[spells.size - 1].last = day
      }
    }
  }

  Employment { spells, first_ignored }
}

// Begins a stage at each change, from the time that pay and hours are both known.
fn stages_of(events: [Entry]) -> List<Stage> {
  proved require is_chronological(events)
  claim are_sorted_by_first_day(result) and are_stages_of(result, events)

  var stages = List<Stage>()
  var pay: Pay? = none, hours: WeeklyHours? = none, department: Text? = none
  for at, event in events {
    invariant every stage in stages { at > 0 and stage.first <= events[at - 1].effective }
    invariant are_stages_of(stages, events[..at])
    invariant match pay {
      some(value) => holds_on(events[..at], :pay(value), latest_day)
      none => not is_set_by(events[..at], :pay, latest_day)
    }

    invariant match hours {
      some(value) => holds_on(events[..at], :hours(value), latest_day)
      none => not is_set_by(events[..at], :hours, latest_day)
    }

    invariant match department {
      some(value) => holds_on(events[..at], :department(value), latest_day)
      none => not is_set_by(events[..at], :department, latest_day)
    }

    proof effect_on_terms(events, at)
    match event.change {
      :pay(value) => pay = value
      :hours(value) => hours = value
      :department(value) => department = value
      :hire | :termination | :void(_) => continue
    }

    if (pay, hours) is (some(known_pay), some(known_hours)) {
      stages.push(Stage { first: event.effective, pay: known_pay, hours: known_hours, department })
    }
  }

  stages
}

fn out_of_turn(event: Entry) -> Problem {
  message = if event.change is :hire {
    "this hire is of someone who's still employed"
  } else {
    "this termination is of someone who isn't employed"
  }

  Problem { line: event.line, message }
}

fn missing_terms(events: [Entry], hire: Entry) -> Problem {
  known = events.filter(event => event.effective <= hire.effective and event.change is not :void(_))
  needed: List<entries.Field> = [:pay, :hours, :department]
  missing = needed.filter(field => not known.any(event => event.change.field() == field))
  names = missing.map(field => "{field.name}").join(" or ")
  Problem { line: hire.line, message: "no {names} is in force on the day of this hire" }
}

// The first spell that ends on this day or later.
pub fn History.spell_from(self, day: Int) -> Spell? {
  claim match result {
    some(spell) => @spells.has(spell) and day <= spell.last and every other in @spells {
      other.last < day or other == spell or spell.last + 1 < other.first
    }
    none => every spell in @spells { spell.last < day }
  }

  @spells.get(@spells.partition_point(spell => spell.last < day))
}

pub fn History.is_employed(self, day: Int) -> Bool {
  claim result == @employs(day)

  @spell_from(day) is some(spell) and spell.first <= day
}

// The position of the last stage that has begun by this day, or -1 before the first.
pub spec fn History.stage_number(self, day: Int) -> Int {
  claim -1 <= result < @stages.size

  @stages.count(stage => stage.first <= day) - 1
}

// Returns none until there are both pay and hours.
pub fn History.stage_on(self, day: Day) -> read Stage? {
  claim match result {
    some(stage) => @stage_number(day) >= 0 and stage == @stages[@stage_number(day)]
    none => @stage_number(day) == -1
  }

  @stages.get(@stages.partition_point(stage => stage.first <= day) - 1)
}

// Whether each of these days is just like the day before the first.
pub spec fn History.is_steady(self, first: Int, last: Int) -> Bool {
  every day in first..last + 1 {
    @employs(day) == @employs(first - 1) and @stage_number(day) == @stage_number(first - 1)
  }
}

// The first day, from this one on, that begins a stage, a spell or a break, or `limit` if none does
// before it.
pub fn History.next_change(self, day: Day, limit: Int) -> Int {
  proved require day <= limit
  claim day <= result <= limit
  claim @is_steady(day, result - 1)

  stage = @stages.get(@stages.partition_point(each => each.first < day))
  next_stage = min(stage?.first else limit, limit)
  spell = @spell_from(day - 1) else return next_stage
  min(next_stage, if spell.first >= day { spell.first } else { spell.last + 1 })
}
