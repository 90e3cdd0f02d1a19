// Words the losses for the person who checks a conversion.
import csv
import ./calendar { date }
import ./losses { Fate, Loss }
import ./tables { Table }

// This file is opened in a spreadsheet, so its writer keeps a cell from running as a formula.
pub fn new_table() -> Table {
  columns = "employee line field effective value loss record_start winning_line winning_value note"
  Table("report.csv", csv.Writer.for_people(',', line_ending: :lf), columns)
}

table wording(fate: Fate) -> (Str, Str) {
  :superseded(_) => ("superseded", "a correction was entered later")
  :unordered(_)  => ("unordered", "the export doesn't tell which was entered last")
  :tie(_)        => ("tie", "a conflicting entry has the same time and won by its later line")
  :duplicate(_)  => ("duplicate", "the same thing was entered again")
  :unused_void   => ("unused_void", "there is no entry for this field and date to withdraw")
  :moved(_)      => ("moved", "its record begins on a period boundary instead")
  :joined(_)     => ("joined", "the record that covers this date already has this value")
  :repeated      => ("repeated", "this value was already in force")
  :no_break      => ("no_break", "the rehire is on the day after the termination")
  :dropped       => ("dropped", "it is in no record")
}

pub fn row(loss: Loss) -> List<Text> {
  Loss { entry, fate } = loss
  (kind, note) = wording(fate)
  record_start = if fate is :moved(start) | :joined(start) { "{date(start)}" } else { "" }
  (winning_line, winning_value): (Text, Text) = match fate {
    :superseded(winner) | :unordered(winner) | :tie(winner) | :duplicate(winner) =>
      ("{winner.line}", winner.change.value_text())
    :unused_void | :moved(_) | :joined(_) | :repeated | :no_break | :dropped => ("", "")
  }

  [
    entry.employee,
    "{entry.line}",
    "{entry.change.field().name}",
    "{date(entry.effective)}",
    entry.change.value_text(),
    kind,
    record_start,
    winning_line,
    winning_value,
    note,
  ]
}
