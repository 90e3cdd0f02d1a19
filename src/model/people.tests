// Made-up employees, whose lines the tests give to both the program and the model.
import random
import ./lines { Entered, Line, Value }

// Changes are five days apart, so that they often conflict, and fall on every weekday.
pub type Slot = Int where 0 <= it <= 24
pub type Length = Int where 0 <= it <= 40
pub type Term = Value where it is not :hire | :termination
pub data Draft { slot: Slot, value: Term, is_void: Bool, entered: Entered }
pub type Drafts = List<Draft> where it.size <= 20
pub type Lengths = List<Length> where 1 <= it.size <= 6

// What's later done to a hire or a termination. Any but the first may spoil the history.
pub type Position = Int where 0 <= it <= 5
pub type Shift = Int where 1 <= it <= 10
pub type Action = repeat | void | postpone(Shift) | add_opposite
pub data Revision { event: Position, action: Action, entered: Entered }
pub type Revisions = List<Revision> where it.size <= 3

// `lengths` has the days from each hire or termination to the next.
pub data Person { drafts: Drafts, lengths: Lengths, revisions: Revisions = [] }
pub type People = List<Person> where 1 <= it.size <= 3

pub fn Person.lines(self, employee: Str = "7") -> List<Line> {
  starting: List<Value> = [:low_salary, :full_time, :parts]
  var lines = starting.map(value => Line { day: 0, value }) + @drafts.map(draft => {
    Line { day: draft.slot * 5, value: draft.value, is_void: draft.is_void, entered: draft.entered }
  })

  var events = List<Line>(), day = 0
  for at, length in @lengths {
    day += length
    events.push(Line {
      day,
      value: if at % 2 == 0 { :hire } else { :termination },
      entered: :second,
    })

    if at % 2 == 1 { day += 1 }  // A rehire is on the day after a termination, at the earliest.
  }

  lines.extend(events)
  for revision in @revisions {
    event = Line { ..events[revision.event % events.size], entered: revision.entered }
    void = Line { ..event, is_void: true }
    opposite: Value = if event.value is :hire { :termination } else { :hire }
    match revision.action {
      :repeat => lines.push(event)
      :void => lines.push(void)
      :postpone(days) => lines.extend([void, Line { ..event, day: event.day + days }])
      :add_opposite => lines.push(Line { ..event, value: opposite })
    }
  }

  lines.map(line => Line { ..line, employee })
}

// Everyone's lines, mixed together. There's an id for each of the most people that can be drawn.
pub fn shuffled_lines(
  people: People,
  edit rng: random.Rng,
  ids: [Str] = ["7", "07", "10"],
) -> List<Line> {
  var lines = List<Line>()
  for at, person in people { lines.extend(person.lines(ids[at])) }
  rng.shuffle(edit lines)
  lines
}
