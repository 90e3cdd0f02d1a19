import ./calendar { Day, Period }

pub fn day(text: Str) -> Day { calendar.read_day(text) else panic("a test has a bad date") }

pub fn period(first: Str, last: Str) -> Period { Period { first: day(first), last: day(last) } }
