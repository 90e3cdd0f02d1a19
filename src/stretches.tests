import ./calendar { date }
import ./helpers { changes, day, hired, history_of }

// The monthly stretches of 2026, for someone hired on January 12.
fn stretches_with(cells: [(Str, Str, Str)]) -> List<Text> {
  history = history_of(hired("2026-01-12", "20/hour") + changes(cells))
  divide(history, :monthly, day("2026-01-12"), day("2026-12-15")).all
    .map(span => "{date(span.first).month}-{date(span.last).month}")
}

expect stretches_with([]) == ["1-1", "2-11", "12-12"]

test "a period with a change on any of its days stands alone" {
  expect stretches_with([("hours", each("2026-05-01", "2026-05-31"), "30")])
    == ["1-1", "2-4", "5-5", "6-11", "12-12"]
}

test "so do those in which a break begins and ends, and the rest of it is one stretch" {
  expect stretches_with([("termination", "2026-03-31", ""), ("hire", "2026-09-20", "")])
    == ["1-1", "2-3", "4-4", "5-8", "9-9", "10-11", "12-12"]
}
