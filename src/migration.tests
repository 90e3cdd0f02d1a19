// Compares whole files with the slow model in model/.
import random
import ./helpers { header, hired, monthly_rule }
import ./model/comparison { check }
import ./model/going_live { Switch }
import ./model/lines { Entered, Frequency, Line, Name, Rename, Value }
import ./model/people { Draft, Length, People, Person, Revision, shuffled_lines }
import ./proration

const by_workdays = Rule { periods_per_year: 52, days: :workdays, rounding: :half_up }

test "the three files match the model" (
  people: People,
  seed: u64,
  frequency: Frequency,
  rule: Rule,
) {
  set_time_limit(120s)
  var rng = random.new(seed)
  check(shuffled_lines(people, edit rng), frequency, rule)
}

test "going live matches the model, whichever entries are late" (
  people: People,
  seed: u64,
  frequency: Frequency,
  rule: Rule,
  switch: Switch,
) {
  set_time_limit(120s)
  var rng = random.new(seed)
  var lines = shuffled_lines(people, edit rng)
  for edit line in lines {
    if rng.below(2) == 0 { line.entered = Entered.all[rng.below(Entered.all.size)] }
  }

  check(lines, frequency, rule, switch)
}

test "renaming matches the model, whichever departments end up with one name" (
  people: People,
  seed: u64,
  frequency: Frequency,
  rule: Rule,
  switch: Switch,
) {
  set_time_limit(120s)
  var renamed = List<Rename>(), rng = random.new(seed)
  lines = shuffled_lines(people, edit rng, ids: ["7", "07", "Parts"])
  for from in Name.all {
    if rng.below(4) > 0 {
      renamed.push(Rename { from, to: Name.all[rng.below(Name.all.size)] })
    }
  }

  rng.shuffle(edit renamed)
  check(lines, frequency, rule, switch, renamed)
}

test "it matches for every run of transfers among three departments, two of which get one name" {
  set_time_limit(120s)
  var lines = Person { drafts: [], lengths: each([3], [3, 3, 2], [0, 4, 12]) }.lines()
  for day in [2, 5, 7, 10] {
    value: Value =
      each(none, some(Value.parts), some(Value.sales), some(Value.stores)) else continue
    lines.push(Line { employee: "7", day, value })
  }

  check(lines, :weekly, by_workdays, renamed: [Rename { from: :sales, to: each(:parts, :stores) }])
}

test "it matches for every choice of late lines in a history with two breaks" {
  set_time_limit(120s)
  var lines = Person { drafts: [], lengths: [3, 8, 0, 12, 9] }.lines()
  for edit line in lines { line.entered = each(:first, :third) }
  check(lines, :weekly, by_workdays, Switch { period: 6, cutoff: :second, percent: 2 })
}

test "it matches for every choice of late lines that fall just before go-live, on it or after it" {
  set_time_limit(120s)

  // The first spell is paid late, so that there's a balance whatever else is late.
  var lines = Person { drafts: [], lengths: [0, 2] }.lines()
  lines = lines.map(line => Line { ..line, entered: :third })
  day = each(6, 7, 8)
  values: List<Value> = [:hire, :wage, :part_time, :termination]
  for value in values {
    lines.push(Line { employee: "7", day, value, entered: each(:first, :third) })
  }

  check(lines, :weekly, by_workdays, Switch { period: 1, cutoff: :second, percent: 2 })
}

test "it matches for every cutoff and time of entry, of a change or a void around go-live" {
  set_time_limit(120s)
  var lines = Person { drafts: [], lengths: [0] }.lines()
  entered = each(Entered.all)
  for day in [6, 7] {
    raise = Line { employee: "7", day, value: :wage, entered }
    lines.extend([raise, Line { ..raise, is_void: true }, Line { ..raise, value: :sales }])
  }

  check(lines, :weekly, by_workdays, Switch { period: 1, cutoff: each(Entered.all), percent: 2 })
}

test "it matches for every calendar and rounding, when a late cut is recovered slowly or fast" {
  set_time_limit(120s)
  raise = Draft { slot: 2, value: :high_salary, is_void: false, entered: :first }
  cut = Draft { ..raise, value: :wage, entered: :third }
  lines = Person { drafts: [raise, cut], lengths: each([0], [0, 40, 40, 40, 25]) }.lines()
  rule = Rule { ..by_workdays, rounding: each(proration.Rounding.all) }
  check(lines, each(Frequency.all), rule, Switch {
    period: 3,
    cutoff: :third,
    percent: each(1, 7, 100),
  })
}

test "they match for every short break around a boundary" {
  set_time_limit(120s)
  raise = Draft { slot: 2, value: :wage, is_void: false, entered: :first }
  lengths: List<Length> = [each(0, 3), each(0..9), each(0..10), each(0, 2, 30)]
  check(Person { drafts: [raise], lengths }.lines(), :weekly, by_workdays)
}

test "they match for every mix of hires and terminations on four days, whenever the pay begins" {
  set_time_limit(120s)
  var lines: List<Line> = [
    Line { day: 0, value: :full_time },
    Line { day: 0, value: :parts },
    Line { day: each(0, 7), value: :wage },
  ]
  for day in [5, 6, 7, 9] {
    if each(false, true) { lines.push(Line { day, value: :termination }) }
    if each(false, true) { lines.push(Line { day, value: :hire }) }
  }

  check(lines.map(line => Line { ..line, employee: "7" }), :weekly, by_workdays)
}

test "they match for every run of changes to one field around a hire, a break and a boundary" {
  set_time_limit(120s)
  var lines = Person { drafts: [], lengths: each([3], [3, 3, 2], [0, 4, 12]) }.lines()
  for day in [2, 5, 7, 10] {
    value: Value = each(none, some(Value.parts), some(Value.sales)) else continue
    lines.push(Line { employee: "7", day, value })
  }

  check(lines, :weekly, by_workdays)
}

test "they match for every two times at which a raise and its rival can be entered" {
  set_time_limit(120s)
  raise = Draft { slot: 2, value: :wage, is_void: false, entered: each(Entered.all) }
  rival = Draft { ..raise, is_void: each(false, true), entered: each(Entered.all) }
  check(Person { drafts: [raise, rival], lengths: [0] }.lines(), :weekly, by_workdays)
}

test "they match whoever's hire is withdrawn, however the lines are ordered" (seed: u64) {
  set_time_limit(120s)
  var lines = List<Line>(), rng = random.new(seed)
  for id in ["7", "07", "10"] {
    void = Revision {
      event: 0,
      action: :void,
      entered: if rng.below(3) == 0 { :first } else { :third },
    }

    lines.extend(Person { drafts: [], lengths: [3], revisions: [void] }.lines(id))
  }

  rng.shuffle(edit lines)
  check(lines, :monthly, by_workdays)
}

test "employees are kept apart, and come out in order" {
  both = hired(pay: "12000/year") + hired(pay: "24000/year", id: "07")
  mixed = both.lines().sorted_by(line => line.cut(',').1 else "").join("\n")
  expect migrate(header + mixed, :monthly, monthly_rule()).into_files()[0].1.lines()[1..] == [
    "07,2026-01-01,,ongoing,24000.00,year,40.00,Parts,2000.00",
    "7,2026-01-01,,ongoing,12000.00,year,40.00,Parts,1000.00",
  ]
}
