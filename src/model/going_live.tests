// The slow model of going live: what was paid, what's settled and what's warned of.
import ../go_live { Percent }
import ./employee { Model, last_day }
import ./lines { Entered, Line, date_of, money }

// `period` is the number of periods before go-live, modulo those up to `last_day`.
pub type PeriodNumber = Int where 0 <= it <= 46
pub data Switch { period: PeriodNumber, cutoff: Entered, percent: Percent }

fn Model.without_late_lines(self, cutoff: Entered) -> Model {
  Model(@lines.filter(line => line.entered.hour < cutoff.hour), @frequency, @rule)
}

// What the old system knew at the cutoff, without the hires and terminations that it ignores.
fn Model.at_cutoff(self, cutoff: Entered) -> Model {
  known = @without_late_lines(cutoff)
  var in_effect = List<Line>(), employed = false
  for line in known.in_effect.sorted_by(line => (line.day, line.value is :termination)) {
    if line.value is :hire | :termination {
      if employed == (line.value is :hire) { continue }
      employed = not employed
    }

    in_effect.push(line)
  }

  Model { ..known, in_effect }
}

// Whether it took an assumption to say what the old system paid before this day.
fn Model.needs_guess(self, cutoff: Entered, first_day: Int) -> Bool {
  (stood, used) = (@without_late_lines(cutoff), @at_cutoff(cutoff))
  for day in 0..first_day {
    lacks_terms = used.value_on(day, "pay") is none or used.value_on(day, "hours") is none
    if used.is_employed(day) and lacks_terms { return true }
  }

  stood.in_effect.any(line => line.day < first_day and not used.in_effect.has(line))
}

// Its dates, as written and in UTC.
fn Entered.dates(self) -> List<Text> {
  if @time_on == "" { [@text] } else { @time_on.words().map(date => "{date}") }
}

pub fn cutoff_warning(line: Line, cutoff: Entered, first_day: Int) -> Text? {
  if line.day >= first_day or (line.entered.time_on != "" and cutoff.time_on != "") { return none }
  if not line.entered.dates().any(date => cutoff.dates().has(date)) { return none }
  verb = if line.entered.hour >= cutoff.hour { "was" } else { "was not" }
  "line {line.number}: this entry shares a date with the cutoff and {verb} counted as late, "
    + "so check it against the last payroll"
}

pub data Settled {
  payments: List<Text> = [],
  arrears: List<Text> = [],
  balances: List<Text> = [],
  back_pay: Int = 0,
  recovered: Int = 0,
  unrecovered: Int = 0,
  debtors: Int = 0,
  guessed: List<Int> = [],
}

pub fn Settled.add(edit self, model: Model, switch: Switch, first_day: Int) {
  known = model.at_cutoff(switch.cutoff)
  var balance = 0, left = 0, is_in_arrears = false, live_periods = 0
  for days in model.periods(last_day + 366) {
    row = "{model.lines[0].employee},{date_of(days[0])},{date_of(days[days.size - 1])}"
    old_pay = model.old_cents(days)
    if days[0] < first_day {
      paid = known.old_cents(days)
      if paid == old_pay { continue }
      @arrears.push("{row},{money(paid)},{money(old_pay)},{money(old_pay - paid)}")
      balance += old_pay - paid
      is_in_arrears = true
      continue
    }

    var settlement = 0
    if days[0] == first_day and balance > 0 {
      settlement = balance
      @back_pay += balance
    } else if days[0] == first_day {
      left = -balance
    }

    live_periods += 1
    if left > 0 and live_periods <= model.frequency.per_year {
      taken = min(left, old_pay * switch.percent / 100)
      settlement = -taken
      left -= taken
      @recovered += taken
    }

    record = model.record_for(days)
    adjustment = old_pay - (record?.base else 0)
    if adjustment == 0 and settlement == 0 { continue }
    amounts = "{money(adjustment)},{money(settlement)},{money(adjustment + settlement)}"
    @payments.push("{row},{amounts},{if record is none { "no" } else { "yes" }}")
  }

  if is_in_arrears {
    @balances.push("{model.lines[0].employee},{money(balance)},{money(left)}")
    if model.needs_guess(switch.cutoff, first_day) { @guessed.push(model.lines[0].number) }
  }

  @unrecovered += left
  if left > 0 { @debtors += 1 }
}

pub fn Settled.summary(self, first_day: Int) -> Text {
  "go-live {date_of(first_day)}: {@payments.size.with_noun("payment", "payments")}, "
    + "{money(@back_pay)} back pay, {money(@recovered)} recovered, "
    + "{money(@unrecovered)} unrecovered"
}

pub fn Settled.guess_warnings(self) -> List<Text> {
  @guessed.sorted().map(number => {
    "line {number}: what the old system paid this employee is a guess, "
      + "so check their balance against what was really paid"
  })
}
