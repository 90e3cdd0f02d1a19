// A lemma that sorting the entries puts each employee's together.
part of employees

proof fn runs_are_employees(all: [Entry]) {
  require are_sorted(all), have_own_lines(all)
  decreases all.size
  claim is_grouping(all.chunks_by(entry => entry.employee), all)

  if all.size > 0 {
    groups = all.chunks_by(entry => entry.employee)
    end = groups[0].size
    later = all[end..].chunks_by(entry => entry.employee)
    prove every i in 0..end { all[i].employee == all[0].employee }
    prove end == all.size or all[end].employee != all[0].employee
    runs_are_employees(all[end..])
    prove are_entries_of(all[..end], all[0].employee, all)
    prove every own in later { own.size > 0 and all[0].employee < own[0].employee }
    prove every own in later { are_entries_of(own, own[0].employee, all) }
  }
}
