import ./calendar { date }
import ./helpers { changes, hired, history_of }
import ./renames

// The monthly records for January to April 2026, of someone hired on January 12.
fn records_with(cells: [(Str, Str, Str)], renamed: [Text] = []) -> List<Text> {
  history = history_of(hired("2026-01-12", "20/hour") + changes(cells))
  periods = helpers.periods(:monthly, "2026-01-01", "2026-04-30")
  build(history, renames.read(renamed), periods)
    .map(record => "{date(record.first)} {date(record.last)} {record.terms.department}")
}

test "a hire goes back to the start of its period, and identical periods are joined" {
  expect records_with([]) == ["2026-01-01 2026-04-30 Parts"]
}

test "a change waits for the next period, unless it's on the first day of one" {
  expect records_with([("department", each("2026-02-02", "2026-03-01"), "Sales")])
    == ["2026-01-01 2026-02-28 Parts", "2026-03-01 2026-04-30 Sales"]
}

test "a change that's undone within its period leaves no record" {
  expect records_with([
    ("department", "2026-02-05", "Sales"),
    ("department", "2026-02-20", "Parts"),
  ]) == ["2026-01-01 2026-04-30 Parts"]
}

test "a break inside one period ends a record, and the rehire waits" {
  expect records_with([("termination", "2026-02-10", ""), ("hire", "2026-02-12", "")])
    == ["2026-01-01 2026-02-10 Parts", "2026-03-01 2026-04-30 Parts"]
}

test "a rehire goes back to the start of its period if a day of the break remains" {
  expect records_with([("termination", "2026-02-27", ""), ("hire", "2026-03-20", "")])
    == ["2026-01-01 2026-02-27 Parts", "2026-03-01 2026-04-30 Parts"]
}

test "a rehire waits if going back would close the break" {
  expect records_with([("termination", "2026-02-28", ""), ("hire", "2026-03-20", "")])
    == ["2026-01-01 2026-02-28 Parts", "2026-04-01 2026-04-30 Parts"]
}

test "a record has its department's new name" {
  expect records_with([("department", "2026-03-01", "Sales")], ["Parts=Sales", "Sales=Parts"])
    == ["2026-01-01 2026-02-28 Sales", "2026-03-01 2026-04-30 Parts"]
}

test "neighbors whose departments end up with one name are joined" {
  transfer = ("department", each("2026-02-02", "2026-03-01"), "Sales")
  expect records_with([transfer], ["Parts=410", "Sales=410"]) == ["2026-01-01 2026-04-30 410"]
  expect records_with([transfer], ["Parts=Sales"]) == ["2026-01-01 2026-04-30 Sales"]
}
