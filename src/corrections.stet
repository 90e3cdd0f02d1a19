// Decides which entries stand, where several are about the same thing.
import ./calendar { Day }
import ./entries { Entry, Field, have_own_lines }

pub data Superseded { entry: Entry, winner: Entry }

pub type Resolved { pub readonly standing: List<Entry>, pub readonly superseded: List<Superseded> }
  claim have_no_conflicts(@standing)
  // An entry loses only to one that conflicts with it, and was entered later.
  claim every lost in @superseded {
    conflict(lost.entry, lost.winner) and was_entered_after(lost.winner, lost.entry)
  }
  // The winner really stands, so a conflict never leaves both sides out.
  claim every lost in @superseded { @standing.has(lost.winner) }
  // No line is here twice.
  claim have_own_lines(@standing) and have_own_lines(@superseded.map(lost => lost.entry))
  claim every lost in @superseded {
    every kept in @standing { kept.line != lost.entry.line }
  }

pub spec fn conflict(a: Entry, b: Entry) -> Bool {
  a.employee == b.employee and a.change.field() == b.change.field() and a.effective == b.effective
}

// Of two entries made at the same moment, the one on the later line counts as the later.
pub spec fn was_entered_after(a: Entry, b: Entry) -> Bool {
  a.entered.instant > b.entered.instant
    or (a.entered.instant == b.entered.instant and a.line > b.line)
}

// An entry stands if nothing that conflicts with it was entered later.
pub spec fn stands(entry: Entry, all: [Entry]) -> Bool {
  every other in all {
    not (conflict(other, entry) and was_entered_after(other, entry))
  }
}

pub spec fn have_no_conflicts(all: [Entry]) -> Bool {
  every j in 0..all.size {
    every i in 0..j { not conflict(all[i], all[j]) }
  }
}

// Whether this has just those entries, and each on the right side.
pub spec fn Resolved.settles(self, all: [Entry]) -> Bool {
  every kept in @standing { all.has(kept) and stands(kept, all) }
    and every lost in @superseded { all.has(lost.entry) and not stands(lost.entry, all) }
    and every entry in all {
      @standing.has(entry) or any lost in @superseded { lost.entry == entry }
    }
}

data Subject { employee: Text, field: Field, effective: Day }

fn subject_of(entry: Entry) -> Subject {
  Subject { employee: entry.employee, field: entry.change.field(), effective: entry.effective }
}

// The position of the last entry that was made about each subject.
fn find_winners(all: [Entry]) -> Map<Subject, Int> {
  claim every subject, at in result { 0 <= at < all.size and subject_of(all[at]) == subject }
  claim every entry in all {
    result.get(subject_of(entry)) is some(at) and not was_entered_after(entry, all[at])
  }

  var winners = Map<Subject, Int>()
  for at, entry in all {
    subject = subject_of(entry)
    if winners.get(subject) is some(held)
        and (all[held].entered.instant, all[held].line) > (entry.entered.instant, entry.line) {
      continue
    }

    winners[subject] = at
  }

  winners
}

pub fn resolve(all: [Entry]) -> Resolved {
  proved require have_own_lines(all)
  claim result.settles(all)
  claim result.standing == all.filter(entry => stands(entry, all))
  claim result.standing.size + result.superseded.size == all.size

  winners = find_winners(all)
  var standing = List<Entry>(), superseded = List<Superseded>()
  for at, entry in all {
    invariant every _, held in winners { held >= at or standing.has(all[held]) }
    invariant every lost in superseded {
      winners.get(subject_of(lost.entry)) is some(held) and lost.winner == all[held]
    }

    invariant every kept in standing {
      winners.get(subject_of(kept)) is some(held) and held < at and kept == all[held]
    }

    invariant every lost in superseded {
      all[..at].has(lost.entry) and lost.entry.line != lost.winner.line
    }

    winner = winners.get(subject_of(entry)) else panic("every subject has a winner")
    prove (winner == at) == stands(entry, all)
    if winner == at {
      standing.push(entry)
    } else {
      superseded.push(Superseded { entry, winner: all[winner] })
    }
  }

  Resolved { standing, superseded }
}
