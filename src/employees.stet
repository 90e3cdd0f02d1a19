// Splits the export by employee.
part proofs/employees

import ./entries { Entry, have_own_lines }

// Whether `own` has all of this employee's entries, once each, and nothing else.
pub spec fn are_entries_of(own: [Entry], employee: Str, all: [Entry]) -> Bool {
  have_own_lines(own)
    and every entry in own { entry.employee == employee and all.has(entry) }
    and every entry in all { entry.employee != employee or own.has(entry) }
}

pub spec fn are_sorted(all: [Entry]) -> Bool {
  every j in 0..all.size {
    every i in 0..j { all[i].employee <= all[j].employee }
  }
}

// Each employee has one group, and they're in the order of their ids.
pub spec fn is_grouping(groups: [List<Entry>], all: [Entry]) -> Bool {
  every own in groups { own.size > 0 and are_entries_of(own, own[0].employee, all) }
    and every entry in all {
      any own in groups { own.has(entry) }
    }
    and every j in 0..groups.size {
      every i in 0..j { groups[i][0].employee < groups[j][0].employee }
    }
}

pub fn group(sorted: [Entry]) -> List<[Entry]> {
  proved require are_sorted(sorted), have_own_lines(sorted)
  claim is_grouping(result, sorted)

  proof runs_are_employees(sorted)
  sorted.chunks_by(entry => entry.employee)
}
