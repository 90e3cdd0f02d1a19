// What one employee's standing entries mean, for the claims. None of it depends on their order, or
// on how the program builds its spells and stages.
import ./entries { Entry }

// Whether there's a termination on one of these days, not counting `until`.
pub spec fn is_terminated_between(standing: [Entry], from: Int, until: Int) -> Bool {
  any end in standing { end.change is :termination and from <= end.effective < until }
}

// Someone is employed from the day of a hire to the day of the next termination, including both.
pub spec fn is_employed_on(standing: [Entry], day: Int) -> Bool {
  any hire in standing {
    hire.change is :hire
      and hire.effective <= day
      and not is_terminated_between(standing, hire.effective, day)
  }
}

// A hire of someone who's employed, or a termination of someone who isn't.
pub spec fn is_out_of_turn(standing: [Entry], entry: Entry) -> Bool {
  if entry.change is :termination { return not is_employed_on(standing, entry.effective) }
  entry.change is :hire and any earlier in standing {
    earlier.change is :hire
      and earlier.effective < entry.effective
      and not is_terminated_between(standing, earlier.effective, entry.effective)
  }
}
