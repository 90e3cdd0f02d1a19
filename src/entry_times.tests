test "a time of entry has several spellings" {
  text = each("1970-01-01 01:30", "1970-01-01T01:30:00", "1970-01-01T03:30:00+02:00")
  expect read(text)
    == Entered { instant: Timestamp.of(Moment.epoch() + 90m), written_day: 0, has_time: true }
}

test "a time that's cut short or ambiguous is refused" {
  text = each("2026-01", "2026-01-02 14", "2026-01-02 14:05:", "2026-01-02 2:05 PM", "01/02/2026")
  expect read(text) is none
}
