// Decides which entries stand, where several are about the same thing.
import ./calendar { Day }
import ./entries { Entry, Field }

pub data Superseded { entry: Entry, winner: Entry }
pub data Resolved { standing: List<Entry>, superseded: List<Superseded> }

pub spec fn conflict(a: Entry, b: Entry) -> Bool {
  a.employee == b.employee and a.change.field() == b.change.field() and a.effective == b.effective
}

// Of two entries made at the same moment, the one on the later line counts as the later.
pub spec fn was_entered_after(a: Entry, b: Entry) -> Bool {
  a.entered > b.entered or (a.entered == b.entered and a.line > b.line)
}

data Subject { employee: Text, field: Field, effective: Day }

fn subject_of(entry: Entry) -> Subject {
  Subject { employee: entry.employee, field: entry.change.field(), effective: entry.effective }
}

// The position of the last entry that was made about each subject.
fn find_winners(all: [Entry]) -> Map<Subject, Int> {
  claim every subject, at in result { 0 <= at < all.size and subject_of(all[at]) == subject }
  claim every entry in all {
    result.get(subject_of(entry)) is some(at) and not was_entered_after(entry, all[at])
  }

  var winners = Map<Subject, Int>()
  for at, entry in all {
    invariant every subject, held in winners { 0 <= held < at and subject_of(all[held]) == subject }
    invariant every earlier in all[..at] {
      winners.get(subject_of(earlier)) is some(held) and not was_entered_after(earlier, all[held])
    }

    subject = subject_of(entry)
    if winners.get(subject) is some(held)
        and (all[held].entered, all[held].line) > (entry.entered, entry.line) {
      continue
    }

    winners[subject] = at
  }

  winners
}

pub fn resolve(all: [Entry]) -> Resolved {
  // An entry stands only if nothing that conflicts with it was entered later.
  claim every kept in result.standing {
    all.has(kept) and every other in all {
      not (conflict(other, kept) and was_entered_after(other, kept))
    }
  }

  // An entry loses only to one that conflicts with it, and wasn't entered earlier.
  claim every lost in result.superseded {
    conflict(lost.entry, lost.winner) and not was_entered_after(lost.entry, lost.winner)
  }

  // The winner really stands, so a conflict never leaves both sides out.
  claim every lost in result.superseded { result.standing.has(lost.winner) }

  // No entry disappears, and none is counted twice.
  claim every entry in all {
    result.standing.has(entry) or any lost in result.superseded { lost.entry == entry }
  }

  claim result.standing.size + result.superseded.size == all.size

  winners = find_winners(all)
  var standing = List<Entry>(), superseded = List<Superseded>()
  for at, entry in all {
    invariant every _, held in winners { held >= at or standing.has(all[held]) }
    invariant every lost in superseded {
      winners.get(subject_of(lost.entry)) is some(held) and lost.winner == all[held]
    }

    winner = winners.get(subject_of(entry)) else panic("every subject has a winner")
    if winner == at {
      standing.push(entry)
    } else {
      superseded.push(Superseded { entry, winner: all[winner] })
    }
  }

  Resolved { standing, superseded }
}
