// When a row was entered, or when the cutoff was.
import time { Date, Timestamp }
import ./calendar { Day }

// `written_day` is the date as written, which an offset can put a day away from the date in UTC. A
// date alone has the `instant` of midnight UTC.
pub data Entered { instant: Timestamp, written_day: Day, has_time: Bool }
  where -1 <= written_day - utc_day(instant) <= 1,
    has_time or instant.to_parts() == (written_day * seconds_per_day, 0)

const seconds_per_day = 86_400

pub fn utc_day(instant: Timestamp) -> Int { instant.to_parts().0.floor_div(seconds_per_day) }

// Whether they have the same date as written, or the same date in UTC.
pub fn share_a_date(a: Entered, b: Entered) -> Bool {
  a.written_day == b.written_day or utc_day(a.instant) == utc_day(b.instant)
}

// Reads an RFC 3339 timestamp, which may stop after its date, its minutes or its seconds, and is
// then in UTC.
pub fn read(text: Str) -> Entered? {
  date_size = "2026-01-31".size
  instant = try if text.size == date_size {
    read_timestamp("{text}T00:00:00Z")
  } else if text.size == "2026-01-31 14:05".size {
    read_timestamp("{text}:00Z")
  } else {
    read_timestamp(text) else read_timestamp("{text}Z")
  }

  written = try Date.parse(text.first_bytes(date_size))
  Entered { instant, written_day: written.day_number(), has_time: text.size > date_size }
}

fn read_timestamp(text: Str) -> Timestamp? {
  Timestamp.parse(text) catch _ { return none }
}
