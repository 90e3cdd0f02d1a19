// The CSV files that a run writes.
import csv
import ./arrears { Arrear }
import ./calendar { Period, date }
import ./conversion { Conversion }
import ./losses { Fate, Loss }
import ./payments { Payment }
import ./settlement { Settlement }

pub table File | columns: Str {
  records      | "employee start end end_reason pay pay_per hours department base_pay"
  adjustments  | "employee period_start period_end base_pay adjustment old_pay has_record"
  report       | "employee line field effective value loss record_start winning_line winning_value note"
  payments     | "employee period_start period_end adjustment settlement amount has_record"
  arrears      | "employee period_start period_end paid old_pay difference"
  balances     | "employee balance unrecovered"
}

pub type Table { file: File, writer: csv.Writer, pub readonly row_count: Int = 0 }

pub fn Table.new(file: File) -> Table {
  // The report is opened in a spreadsheet, so its writer keeps a cell from running as a formula.
  var writer = if file is :report {
    csv.Writer.for_people(',', line_ending: :lf)
  } else {
    csv.Writer.for_programs(',', line_ending: :lf)
  }

  writer.write_row(file.columns.words().map(column => "{column}"))
  Table { file, writer }
}

// The file's name and its contents.
pub fn Table.into_file(take self) -> (Text, Text) { ("{@file.name}.csv", @writer.take_text()) }

fn Table.add(edit self, cells: [Text]) {
  @writer.write_row(cells)
  @row_count += 1
}

// The columns period_start and period_end.
fn period_cells(period: Period) -> (Text, Text) { ("{date(period.first)}", "{date(period.last)}") }

fn yes_or_no(is_so: Bool) -> Str {
  if is_so { "yes" } else { "no" }
}

pub fn Table.add_records(edit self, converted: Conversion) {
  for record in converted.records {
    ending = converted.ending_of(record)
    @add([
      converted.employee,
      "{date(record.first)}",
      if ending is :ongoing { "" } else { "{date(record.last)}" },
      "{ending.name}",
      record.terms.pay.amount_text(),
      record.terms.pay.unit(),
      "{record.terms.hours}",
      record.terms.department,
      "{converted.rule.base_pay(record.terms)}",
    ])
  }
}

pub fn Table.add_adjustments(edit self, converted: Conversion) {
  for adjustment in converted.adjustments {
    (start, end) = period_cells(adjustment.period)
    @add([
      converted.employee,
      start,
      end,
      "{adjustment.base_pay}",
      "{adjustment.amount}",
      "{adjustment.old_pay}",
      yes_or_no(adjustment.has_record),
    ])
  }
}

// The report's loss and note columns.
table wording(fate: Fate) -> (Str, Str) {
  :superseded(_) => ("superseded", "a correction was entered later")
  :unordered(_)  => ("unordered", "the export doesn't tell which was entered last")
  :tie(_)        => ("tie", "a conflicting entry has the same time and won by its later line")
  :duplicate(_)  => ("duplicate", "the same thing was entered again")
  :unused_void   => ("unused_void", "there is no entry for this field and date to withdraw")
  :moved(_)      => ("moved", "its record begins on a period boundary instead")
  :joined(_)     => ("joined", "the record that covers this date already has this value")
  :repeated      => ("repeated", "this value was already in force")
  :no_break      => ("no_break", "the rehire is on the day after the termination")
  :dropped       => ("dropped", "it is in no record")
}

pub fn Table.add_losses(edit self, all: [Loss]) {
  for Loss { entry, fate } in all {
    (kind, note) = wording(fate)
    (winning_line, winning_value): (Text, Text) = match fate {
      :superseded(winner) | :unordered(winner) | :tie(winner) | :duplicate(winner) =>
        ("{winner.line}", winner.change.value_text())
      :unused_void | :moved(_) | :joined(_) | :repeated | :no_break | :dropped => ("", "")
    }

    @add([
      entry.employee,
      "{entry.line}",
      "{entry.change.field().name}",
      "{date(entry.effective)}",
      entry.change.value_text(),
      kind,
      if fate is :moved(start) | :joined(start) { "{date(start)}" } else { "" },
      winning_line,
      winning_value,
      note,
    ])
  }
}

pub fn Table.add_payments(edit self, employee: Str, all: [Payment]) {
  for payment in all {
    (start, end) = period_cells(payment.period)
    @add([
      employee,
      start,
      end,
      "{payment.adjustment}",
      "{payment.settlement}",
      "{payment.amount()}",
      yes_or_no(payment.has_record),
    ])
  }
}

pub fn Table.add_arrears(edit self, employee: Str, all: [Arrear]) {
  for arrear in all {
    (start, end) = period_cells(arrear.period)
    @add([employee, start, end, "{arrear.paid}", "{arrear.old_pay}", "{arrear.difference()}"])
  }
}

pub fn Table.add_balance(edit self, employee: Str, settled: Settlement) {
  @add([employee, "{settled.balance}", "{settled.unrecovered}"])
}
