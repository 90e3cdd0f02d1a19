// The CSV files that a run writes.
import csv
import ./arrears { Arrear }
import ./calendar { date }
import ./conversion { Conversion }
import ./payments { Payment }
import ./settlement { Settlement }

pub type Table { name: Text, writer: csv.Writer, pub readonly row_count: Int = 0 }

pub fn Table.new(name: Str, take writer: csv.Writer, columns: Str) -> Table {
  writer.write_row(columns.words().map(column => "{column}"))
  Table { name, writer }
}

pub fn Table.add(edit self, cells: [Text]) {
  @writer.write_row(cells)
  @row_count += 1
}

// The file's name and its contents.
pub fn Table.into_file(take self) -> (Text, Text) { (@name, @writer.take_text()) }

pub fn records_table() -> Table {
  columns = "employee start end end_reason pay pay_per hours department base_pay"
  Table("records.csv", csv.Writer.for_programs(',', line_ending: :lf), columns)
}

pub fn Table.add_records(edit self, converted: Conversion) {
  for record in converted.records {
    ending = converted.ending_of(record)
    @add([
      converted.employee,
      "{date(record.first)}",
      if ending is :ongoing { "" } else { "{date(record.last)}" },
      "{ending.name}",
      record.terms.pay.amount_text(),
      record.terms.pay.unit(),
      "{record.terms.hours}",
      record.terms.department,
      "{converted.rule.base_pay(record.terms)}",
    ])
  }
}

pub fn adjustments_table() -> Table {
  columns = "employee period_start period_end base_pay adjustment old_pay has_record"
  Table("adjustments.csv", csv.Writer.for_programs(',', line_ending: :lf), columns)
}

pub fn Table.add_adjustments(edit self, converted: Conversion) {
  for adjustment in converted.adjustments {
    @add([
      converted.employee,
      "{date(adjustment.period.first)}",
      "{date(adjustment.period.last)}",
      "{adjustment.base_pay}",
      "{adjustment.amount}",
      "{adjustment.old_pay}",
      if adjustment.has_record { "yes" } else { "no" },
    ])
  }
}

pub fn payments_table() -> Table {
  columns = "employee period_start period_end adjustment settlement amount has_record"
  Table("payments.csv", csv.Writer.for_programs(',', line_ending: :lf), columns)
}

pub fn Table.add_payments(edit self, employee: Str, all: [Payment]) {
  for payment in all {
    @add([
      employee,
      "{date(payment.period.first)}",
      "{date(payment.period.last)}",
      "{payment.adjustment}",
      "{payment.settlement}",
      "{payment.amount()}",
      if payment.has_record { "yes" } else { "no" },
    ])
  }
}

pub fn arrears_table() -> Table {
  columns = "employee period_start period_end paid old_pay difference"
  Table("arrears.csv", csv.Writer.for_programs(',', line_ending: :lf), columns)
}

pub fn Table.add_arrears(edit self, employee: Str, all: [Arrear]) {
  for arrear in all {
    @add([
      employee,
      "{date(arrear.period.first)}",
      "{date(arrear.period.last)}",
      "{arrear.paid}",
      "{arrear.old_pay}",
      "{arrear.difference()}",
    ])
  }
}

pub fn balances_table() -> Table {
  Table(
    "balances.csv",
    csv.Writer.for_programs(',', line_ending: :lf),
    "employee balance unrecovered",
  )
}

pub fn Table.add_balance(edit self, employee: Str, settled: Settlement) {
  @add([employee, "{settled.balance}", "{settled.unrecovered}"])
}
