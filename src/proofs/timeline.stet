// A lemma that the entries give each field one value on a day.
part of timeline

pub proof fn values_are_unambiguous(standing: [Entry], a: Change, b: Change, day: Int) {
  require have_no_conflicts(standing),
    every entry in standing { entry.employee == standing[0].employee }
  require a.field() == b.field(), a is not :void(_), b is not :void(_)
  require holds_on(standing, a, day), holds_on(standing, b, day)
  claim a == b
}
