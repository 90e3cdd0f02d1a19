import ./calendar { Day, Period }
import ./entries { Entry }

pub fn day(text: Str) -> Day { calendar.read_day(text) else panic("a test has a bad date") }

pub fn period(first: Str, last: Str) -> Period { Period { first: day(first), last: day(last) } }

pub const header = "employee,field,effective,value,entered\n"

// Reads rows of an export. The first is on line 2.
pub fn rows(text: Str) -> List<Entry> { entries.read(header + text) }
