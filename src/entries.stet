// An entry is a row of the export, once it's been read.
import ./calendar { EffectiveDay }
import ./entry_times { Entered }
import ./terms { Pay, WeeklyHours }

pub type Field = hire | pay | hours | department | termination

pub type Change =
  | hire
  | pay(Pay)
  | hours(WeeklyHours)
  | department(Text)
  | termination  // Its effective date is the last day employed.
  | void(Field)  // Withdraws what was entered earlier for this field and date.

pub data Entry {
  line: Int,
  employee: Text,
  effective: EffectiveDay,
  change: Change,
  entered: Entered,
}

// A line number names one entry, so it can break a tie and stand for the entry in the report.
pub spec fn have_own_lines(all: [Entry]) -> Bool {
  every j in 0..all.size {
    every i in 0..j { all[i].line != all[j].line }
  }
}

pub const void_mark = "(void)"

pub fn Change.field(self) -> Field {
  match self {
    :hire => :hire
    :pay(_) => :pay
    :hours(_) => :hours
    :department(_) => :department
    :termination => :termination
    :void(field) => field
  }
}

// The change as the export's value column would have it.
pub fn Change.value_text(self) -> Text {
  match self {
    :hire | :termination => ""
    :pay(pay) => "{pay.amount_text()}/{pay.unit()}"
    :hours(hours) => "{hours}"
    :department(department) => department
    :void(_) => void_mark
  }
}
