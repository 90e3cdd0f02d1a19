import ./calendar { date }
import ./helpers { changes, conversion_of, hired }

// The losses of someone who's paid monthly and hired on January 1. `text` begins on line 6.
fn losses_in(text: Str, renamed: [Text] = []) -> List<Text> {
  find(conversion_of(hired("2026-01-01", "20/hour") + text, renamed: renamed)).map(loss => {
    fate: Text = match loss.fate {
      :superseded(winner) => "superseded by {winner.line}"
      :unordered(winner) => "unordered with {winner.line}"
      :tie(winner) => "tie with {winner.line}"
      :duplicate(winner) => "duplicate of {winner.line}"
      :moved(start) => "moved to {date(start)}"
      :joined(start) => "joined to {date(start)}"
      :unused_void => "unused void"
      :repeated => "repeated"
      :no_break => "no break"
      :dropped => "dropped"
    }

    "{loss.entry.line} {fate}"
  })
}

test "changes on boundaries, and a termination on any day, lose nothing" {
  expect losses_in(changes([("hours", "2026-02-01", "30"), ("termination", "2026-02-11", "")]))
    == []
}

test "each loser is reported with the entry that won" {
  expect losses_in("""
    7,hours,2026-02-01,10,2026-01-01
    7,hours,2026-02-01,30,2026-01-02
    7,hours,2026-02-01,20,2026-01-03
    7,hours,2026-02-01,30,2026-01-03
    """)
    == ["6 superseded by 9", "7 duplicate of 9", "8 tie with 9"]
}

test "a date alone is unordered against just the times on that date, as written or in UTC" {
  (time, expected) = each(
    ("2026-06-29 23:59:59.999999999", "7 superseded by 6"),
    ("2026-06-30T00:00:00+23:59", "7 unordered with 6"),
    ("2026-06-30 00:00", "6 tie with 7"),
    ("2026-06-29T16:00:00-08:00", "6 tie with 7"),
    ("2026-06-30 00:00:00.000000001", "6 unordered with 7"),
    ("2026-06-29T20:00:00-08:00", "6 unordered with 7"),
    ("2026-07-01T08:00:00+10:00", "6 unordered with 7"),
    ("2026-06-30 23:59:60", "6 unordered with 7"),
    ("2026-06-30T23:59:59-23:59", "6 unordered with 7"),
    ("2026-07-01 00:00", "6 superseded by 7"),
    ("2026-07-01", "6 superseded by 7"),
  )
  expect losses_in("7,hours,2026-02-01,10,2026-06-30\n7,hours,2026-02-01,20,{time}") == [expected]
}

test "so it is in the earliest and latest years, and before 1970" {
  day = each("0000-01-01", "1969-12-31", "9999-12-31")
  expect losses_in("7,hours,2026-02-01,10,{day}\n7,hours,2026-02-01,20,{day} 23:59")
    == ["6 unordered with 7"]
}

test "a void is reported only if it withdraws nothing" {
  expect losses_in("""
    7,hours,2026-02-01,30,2026-01-01
    7,hours,2026-02-01,(void),2026-01-02
    7,hours,2026-02-02,(void),2026-01-02
    """)
    == ["6 superseded by 7", "8 unused void"]
}

test "of several changes in one period, only the last reaches a record" {
  expect losses_in(changes([
    ("hours", "2026-02-03", "10"),
    ("hours", "2026-02-10", "20"),
    ("hours", "2026-02-17", "20"),
  ])) == ["6 dropped", "7 moved to 2026-03-01", "8 repeated"]
}

test "a change that's undone leaves its return joined to the old record" {
  expect losses_in(changes([("hours", "2026-02-03", "10"), ("hours", "2026-03-01", "40")]))
    == ["6 dropped", "7 joined to 2026-01-01"]
}

test "a rehire moves back or forward, and takes along a change made during the break" {
  (rehired, start) = each(("2026-02-20", "2026-03-01"), ("2026-04-20", "2026-04-01"))
  expect losses_in(changes([
    ("termination", "2026-02-03", ""),
    ("hours", "2026-02-10", "20"),
    ("hire", rehired, ""),
  ])) == ["7 moved to {start}", "8 moved to {start}"]
}

test "a second spell inside one period has no record" {
  expect losses_in(changes([
    ("termination", "2026-02-03", ""),
    ("hire", "2026-02-10", ""),
    ("termination", "2026-02-12", ""),
  ])) == ["7 dropped", "8 dropped"]
}

test "a hire with no record isn't said to have moved to a later spell's" {
  expect losses_in(changes([
    ("termination", "2026-02-03", ""),
    ("hire", "2026-02-10", ""),
    ("termination", "2026-02-12", ""),
    ("hire", "2026-04-01", ""),
  ])) == ["7 dropped", "8 dropped"]
}

test "a rehire on the next day loses both dates" {
  expect losses_in(changes([("termination", "2026-01-31", ""), ("hire", "2026-02-01", "")]))
    == ["6 no break", "7 no break"]
}

test "a new name isn't a loss" {
  transfer = changes([("department", "2026-03-01", "Sales")])
  expect losses_in(transfer, ["Parts=410", "Sales=520"]) == []
  expect losses_in(transfer, ["Parts=Sales", "Sales=Parts"]) == []
}

test "a transfer between departments with one new name loses its date" {
  transfer = changes([("department", each("2026-03-01", "2026-03-10"), "Sales")])
  expect losses_in(transfer, ["Parts=410", "Sales=410"]) == ["6 joined to 2026-01-01"]
}

test "so does a restated value that began a record only by coming with that transfer" {
  restated = changes([("department", "2026-03-01", "Sales"), ("hours", "2026-03-01", "40")])
  expect losses_in(restated) == []
  expect losses_in(restated, ["Sales=Parts"]) == ["6 joined to 2026-01-01", "7 repeated"]
}

test "the transfer's date isn't lost if another change begins a record on it" {
  cut = changes([("department", "2026-03-01", "Sales"), ("hours", "2026-03-01", "30")])
  expect losses_in(cut, ["Sales=Parts"]) == []
}

test "conflicting departments aren't duplicates because they get one new name" {
  conflict =
    changes([("department", "2026-03-01", "Sales"), ("department", "2026-03-01", "Stores")])
  expect losses_in(conflict, ["Sales=520", "Stores=520"]) == ["6 tie with 7"]
}
