// What one employee's standing entries mean, for the claims. None of it depends on their order, or
// on how the program builds its spells and stages.
part proofs/timeline

import ./calendar { Day }
import ./corrections { have_no_conflicts }
import ./entries { Change, Entry, Field }

// Whether there's a termination on one of these days, not counting `until`.
pub spec fn is_terminated_between(standing: [Entry], from: Int, until: Int) -> Bool {
  any end in standing { end.change is :termination and from <= end.effective < until }
}

// Someone is employed from the day of a hire to the day of the next termination, including both.
pub spec fn is_employed_on(standing: [Entry], day: Int) -> Bool {
  any hire in standing {
    hire.change is :hire
      and hire.effective <= day
      and not is_terminated_between(standing, hire.effective, day)
  }
}

// A hire of someone who's employed, or a termination of someone who isn't.
pub spec fn is_out_of_turn(standing: [Entry], entry: Entry) -> Bool {
  if entry.change is :termination { return not is_employed_on(standing, entry.effective) }
  entry.change is :hire and any earlier in standing {
    earlier.change is :hire
      and earlier.effective < entry.effective
      and not is_terminated_between(standing, earlier.effective, entry.effective)
  }
}

pub spec fn sets(entry: Entry, field: Field) -> Bool {
  entry.change.field() == field and entry.change is not :void(_)
}

// A value holds from its own date until the next dated change of its field.
pub spec fn holds_on(standing: [Entry], change: Change, day: Int) -> Bool {
  any entry in standing {
    entry.change == change and entry.effective <= day and every later in standing {
      not (sets(later, change.field()) and entry.effective < later.effective <= day)
    }
  }
}

pub spec fn is_set_by(standing: [Entry], field: Field, day: Int) -> Bool {
  any entry in standing { sets(entry, field) and entry.effective <= day }
}

pub spec fn has_all_terms(standing: [Entry], day: Int) -> Bool {
  is_set_by(standing, :pay, day)
    and is_set_by(standing, :hours, day)
    and is_set_by(standing, :department, day)
}

pub spec fn has_pay_and_hours(standing: [Entry], day: Int) -> Bool {
  is_set_by(standing, :pay, day) and is_set_by(standing, :hours, day)
}

pub spec fn must_be_refused(standing: [Entry]) -> Bool {
  any entry in standing { is_out_of_turn(standing, entry) }
    or any entry in standing {
      entry.change is :hire and not has_all_terms(standing, entry.effective)
    }
    or (standing.size > 0 and every entry in standing { entry.change.field() != :hire })
}

// Whether saying what was paid before `until` means ignoring a hire or a termination, or paying
// nothing for a day of employment that lacks pay or hours.
pub spec fn needs_guess_before(standing: [Entry], until: Int) -> Bool {
  any entry in standing { entry.effective < until and is_out_of_turn(standing, entry) }
    or any day: Day {
      day < until and is_employed_on(standing, day) and not has_pay_and_hours(standing, day)
    }
}
