import ./helpers { rows }

// The lines that stand, and each line that lost with the line that beat it.
fn outcome(text: Str) -> (List<Int>, List<(Int, Int)>) {
  resolved = resolve(rows(text))
  losses = resolved.superseded.map(lost => (lost.entry.line, lost.winner.line))
  (resolved.standing.map(entry => entry.line), losses)
}

test "the correction entered last wins, wherever it is in the file" {
  expect outcome("""
    7,pay,2026-01-05,20/hour,2026-01-02
    7,pay,2026-01-05,22/hour,2026-03-01
    7,pay,2026-01-05,21/hour,2026-02-01
    """)
    == ([3], [(2, 3), (4, 3)])
}

test "the correction entered last wins, even within one millisecond" {
  expect outcome("""
    7,pay,2026-01-05,22/hour,2026-01-02 14:05:00.000900
    7,pay,2026-01-05,20/hour,2026-01-02 14:05:00.000100
    """)
    == ([2], [(3, 2)])
}

test "a tie goes to the later line" {
  expect outcome("""
    7,hours,2026-01-05,20,2026-01-02 12:00
    7,hours,2026-01-05,30,2026-01-02T13:00:00+01:00
    """)
    == ([3], [(2, 3)])
}

test "a void beats an earlier entry, and loses to a later one" {
  expect outcome("""
    7,hire,2026-01-05,,2026-01-01
    7,hire,2026-01-05,(void),2026-01-02
    7,hire,2026-01-06,(void),2026-01-02
    7,hire,2026-01-06,,2026-01-03
    """)
    == ([3, 5], [(2, 3), (4, 5)])
}

test "other employees, fields and dates don't conflict" {
  expect outcome("""
    7,hours,2026-01-05,20,2026-01-02
    8,hours,2026-01-05,30,2026-01-03
    7,department,2026-01-05,Parts,2026-01-03
    7,hours,2026-01-04,30,2026-01-03
    """)
    == ([2, 3, 4, 5], [])
}
