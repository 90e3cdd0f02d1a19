import ./calendar { date }
import ./helpers { changes, conversion_of, hired }

fn endings_with(cells: [(Str, Str, Str)]) -> List<Text> {
  converted = conversion_of(hired("2026-01-12", "20/hour") + changes(cells))
  converted.records.map(record => "{date(record.first)} {converted.ending_of(record).name}")
}

test "the last change gets a record, which stays open" {
  expect endings_with([("hours", "2026-05-20", "30")])
    == ["2026-01-01 change", "2026-06-01 ongoing"]
}

test "a change after the last termination gets none" {
  expect endings_with([("termination", "2026-03-31", ""), ("hours", "2026-05-20", "30")])
    == ["2026-01-01 termination"]
}

test "a rehire that has to wait still gets its record" {
  expect endings_with([("termination", "2026-03-03", ""), ("hire", "2026-03-20", "")])
    == ["2026-01-01 termination", "2026-04-01 ongoing"]
}

expect endings_with([("hire", "2026-01-12", "(void)")]) == []
