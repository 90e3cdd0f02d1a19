// Counts what someone should look at in the records, the adjustments and the report, and words it.
import ./conversion { Conversion }
import ./losses { Loss }

pub type Doubts {
  adjustments_without_record: Int = 0,
  ties: Int = 0,
  unordered: Int = 0,
  unused_voids: Int = 0,
  lines_without_record: List<Int> = [],  // The first line of each employee who has no record.
}

pub fn Doubts.new() -> Doubts { Doubts {} }

// Takes one employee's conversion, their losses and their first line in the export.
pub fn Doubts.add(edit self, converted: Conversion, lost: [Loss], first_line: Int) {
  @adjustments_without_record += converted.adjustments.count(one => not one.has_record)
  for loss in lost {
    if loss.fate is :tie(_) { @ties += 1 }
    if loss.fate is :unordered(_) { @unordered += 1 }
    if loss.fate is :unused_void { @unused_voids += 1 }
  }

  if converted.records.is_empty() { @lines_without_record.push(first_line) }
}

pub fn Doubts.warnings(self) -> List<Text> {
  var warnings = List<Text>()
  if @adjustments_without_record > 0 {
    count = @adjustments_without_record.with_noun("adjustment is", "adjustments are")
    warnings.push("{count} in a period with no record (see has_record in adjustments.csv)")
  }

  if @ties > 0 {
    count = @ties.with_noun("conflict was", "conflicts were")
    warnings.push("{count} decided by the order of the lines (see tie in report.csv)")
  }

  if @unordered > 0 {
    count = @unordered.with_noun("conflict was", "conflicts were")
    warnings.push(
      "{count} between a date alone and a time on that date (see unordered in report.csv)"
    )
  }

  if @unused_voids > 0 {
    count = @unused_voids.with_noun("void withdraws", "voids withdraw")
    warnings.push("{count} nothing (see unused_void in report.csv)")
  }

  for line in @lines_without_record.sorted() {
    warnings.push("line {line}: this employee has no record (see report.csv)")
  }

  warnings
}
