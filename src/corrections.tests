import ./calendar { date }
import ./helpers { rows }

// The lines that stand, and each line that lost with the line that beat it.
fn outcome(text: Str) -> (List<Int>, List<(Int, Int)>) {
  resolved = resolve(rows(text))
  losses = resolved.superseded.map(lost => (lost.entry.line, lost.winner.line))
  (resolved.standing.map(entry => entry.line), losses)
}

test "the correction entered last wins, wherever it is in the file" {
  expect outcome("""
    7,pay,2026-01-05,20/hour,2026-01-02
    7,pay,2026-01-05,22/hour,2026-03-01
    7,pay,2026-01-05,21/hour,2026-02-01
    """)
    == ([3], [(2, 3), (4, 3)])
}

test "the correction entered last wins, even within one millisecond" {
  expect outcome("""
    7,pay,2026-01-05,22/hour,2026-01-02 14:05:00.000900
    7,pay,2026-01-05,20/hour,2026-01-02 14:05:00.000100
    """)
    == ([2], [(3, 2)])
}

// Ways to write a time. `ahead` is the minutes by which its clock is ahead of UTC.
table Spelling | separator: Str | offset: Str | ahead: Int {
  plain        | " "            | ""          | 0
  with_t       | "T"            | ""          | 0
  utc          | "T"            | "Z"         | 0
  east         | "T"            | "+05:30"    | 330
  west         | " "            | "-08:00"    | -480
}

// Writes a number of nanoseconds since 1970. A short time leaves out what zeros it can.
fn Spelling.write(self, nanos: Int, is_short: Bool) -> Text {
  seconds = nanos / 1_000_000_000 + @ahead * 60
  clock = [seconds / 3600 % 24, seconds / 60 % 60, seconds % 60].map(part => part.zero_pad(2))
  var text = "{date(seconds / 86_400)}{@separator}{clock.join(":")}"
  fraction = nanos % 1_000_000_000
  if not is_short { return "{text}.{fraction.zero_pad(9)}{@offset}" }
  if fraction > 0 {
    text += ".{fraction.zero_pad(9)}"
    while text.ends_with("0") { _ = text.pop() }
  } else if @offset.is_empty() {
    text = "{text.trim_suffix(":00").trim_suffix("{@separator}00:00")}"
  }

  text + @offset
}

test "however two times are written, the later wins, and only equal times tie" {
  set_time_limit(120s)
  midnight = 1_767_312_000_000_000_000
  gaps = List.filled_by(15, power => 10.pow(power)) + [0, 60_000_000_000]
  (one, other) = (each(Spelling.all), each(Spelling.all))
  is_short = each(false, true)
  for earlier in [midnight, midnight - 1, midnight + 50_700_123_456_000] {
    for gap in gaps {
      text = "7,hours,2026-01-05,30,{one.write(earlier + gap, is_short)}\n"
        + "7,hours,2026-01-05,20,{other.write(earlier, is_short)}\n"
      expect outcome(text).0 == [if gap > 0 { 2 } else { 3 }]
    }
  }
}

test "a tie goes to the later line" {
  expect outcome("""
    7,hours,2026-01-05,20,2026-01-02 12:00
    7,hours,2026-01-05,30,2026-01-02T13:00:00+01:00
    """)
    == ([3], [(2, 3)])
}

test "a void beats an earlier entry, and loses to a later one" {
  expect outcome("""
    7,hire,2026-01-05,,2026-01-01
    7,hire,2026-01-05,(void),2026-01-02
    7,hire,2026-01-06,(void),2026-01-02
    7,hire,2026-01-06,,2026-01-03
    """)
    == ([3, 5], [(2, 3), (4, 5)])
}

test "other employees, fields and dates don't conflict" {
  expect outcome("""
    7,hours,2026-01-05,20,2026-01-02
    8,hours,2026-01-05,30,2026-01-03
    7,department,2026-01-05,Parts,2026-01-03
    7,hours,2026-01-04,30,2026-01-03
    """)
    == ([2, 3, 4, 5], [])
}
