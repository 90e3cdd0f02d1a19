// What a run with --go-live adds: three files, a line of the summary and its warnings.
import ./arrears { standing_at }
import ./calendar { date }
import ./conversion { Conversion }
import ./entries { Entry, have_own_lines }
import ./go_live { GoLive }
import ./payments
import ./settlement { Settlement }
import ./tables { Table }
import ./timeline { needs_guess_before }

// An entry that may really have been on the other side of the cutoff.
data CloseCall { line: Int, is_late: Bool }

fn close_calls_in(all: [Entry], go_live: GoLive) -> List<CloseCall> {
  var found = List<CloseCall>()
  for entry in all {
    if go_live.is_close_call(entry) {
      found.push(CloseCall { line: entry.line, is_late: go_live.is_late(entry) })
    }
  }

  found
}

// These are in cents. One employee's fit in a Money, but everyone's together may not.
data Totals { back_pay: i128 = 0, recovered: i128 = 0, unrecovered: i128 = 0 }

fn Totals.add(edit self, settled: Settlement) {
  for amount in settled.amounts {
    if amount > 0 { @back_pay += amount.units } else { @recovered -= amount.units }
  }

  @unrecovered += settled.unrecovered.units
}

fn total_text(cents: i128) -> Text { "{cents / 100}.{Int(cents % 100).zero_pad(2)}" }

fn Totals.summary(self) -> Text {
  "{total_text(@back_pay)} back pay, {total_text(@recovered)} recovered, "
    + "{total_text(@unrecovered)} unrecovered"
}

pub type Handover {
  pub readonly go_live: GoLive,
  payments: Table = Table(:payments),
  arrears: Table = Table(:arrears),
  balances: Table = Table(:balances),
  totals: Totals = Totals {},
  employees_unrecovered: Int = 0,
  guessed_lines: List<Int> = [],  // The first line of each employee whose balance rests on a guess.
  close_calls: List<CloseCall> = [],
}

pub fn Handover.new(take go_live: GoLive) -> Handover { Handover { go_live } }

// `own` has the entries that were converted, in the order of their lines.
pub fn Handover.add(edit self, converted: Conversion, own: [Entry]) {
  proved require have_own_lines(own), every entry in own { entry.employee == converted.employee }
  proved require converted.resolved.settles(own), @go_live.schedule == converted.schedule

  // The employee is noted for a warning just when they get a balance that rests on a guess.
  spec known = standing_at((old @go_live).cutoff.instant, own)
  claim @guessed_lines
    == if Table.add_balance called and needs_guess_before(known, @go_live.day) {
      old @guessed_lines + [own[0].line]
    } else {
      old @guessed_lines
    }

  // So is each close call, with the side of the cutoff that it was counted on.
  claim @close_calls
    == old @close_calls
      + own.filter(entry => @go_live.is_close_call(entry)).map(entry => CloseCall {
        line: entry.line,
        is_late: not (entry.entered.instant < @go_live.cutoff.instant),
      })

  @close_calls.append(close_calls_in(own, @go_live))
  settled = settlement.settle(converted, own, @go_live)
  @payments.add_payments(converted.employee, payments.build(converted, settled, @go_live))
  if not settled.arrears.is_empty() { @add_balance(converted.employee, settled, own[0].line) }
}

// Adds what's written, totaled and warned of for an employee who has arrears.
fn Handover.add_balance(edit self, employee: Str, settled: Settlement, first_line: Int) {
  @arrears.add_arrears(employee, settled.arrears)
  @balances.add_balance(employee, settled)
  @totals.add(settled)
  if settled.is_guessed { @guessed_lines.push(first_line) }
  if settled.unrecovered > 0 { @employees_unrecovered += 1 }
}

pub fn Handover.summary(self) -> Text {
  count = @payments.row_count.with_noun("payment", "payments")
  "go-live {date(@go_live.day)}: {count}, {@totals.summary()}"
}

pub fn Handover.warnings(self) -> List<Text> {
  var warnings = List<Text>()
  for line in @guessed_lines.sorted() {
    warnings.push(
      "line {line}: what the old system paid this employee is a guess, "
        + "so check their balance against what was really paid"
    )
  }

  for call in @close_calls.sorted_by(each => each.line) {
    verb = if call.is_late { "was" } else { "was not" }
    warnings.push(
      "line {call.line}: this entry shares a date with the cutoff and {verb} counted as late, "
        + "so check it against the last payroll"
    )
  }

  if @employees_unrecovered > 0 {
    count = @employees_unrecovered.with_noun("employee still owes", "employees still owe")
    warnings.push("{count} an overpayment after a year (see unrecovered in balances.csv)")
  }

  warnings
}

// Each file's name and contents.
pub fn Handover.into_files(take self) -> List<(Text, Text)> {
  [(take @payments).into_file(), (take @arrears).into_file(), (take @balances).into_file()]
}
