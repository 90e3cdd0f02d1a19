// When the new software takes over, and how it recovers what was overpaid.
import ./calendar { Calendar, Day, EffectiveDay, Period, are_consecutive }
import ./entries { Entry }
import ./entry_times { Entered }

pub type Percent = Int where 0 <= it <= 100

pub type GoLive {
  pub readonly schedule: Calendar,
  pub readonly day: Day,  // The first day that the new software pays.
  pub readonly cutoff: Entered,
  pub readonly percent: Percent,          // The most of a period's old pay that's recovered.
  pub readonly first_year: List<Period>,  // The periods in which anything is settled.
}
  claim @first_year.size == @schedule.periods_per_year() and @first_year[0].first == @day
  claim are_consecutive(@first_year)
    and every period in @first_year { @schedule.has_period(period) }

// `next` is the next day that does begin a period.
pub data MidPeriod { next: Day }

pub fn GoLive.new(
  schedule: Calendar,
  day: EffectiveDay,
  cutoff: Entered,
  percent: Percent,
) -> GoLive {
  claim succeeds == schedule.begins_period(day)
  claim if succeeds {
    result.schedule == schedule
      and result.day == day
      and result.cutoff == cutoff
      and result.percent == percent
  }

  first = schedule.period_of(day)
  proof calendar.only_first_day_begins(schedule, first, day)
  if first.first != day { fail MidPeriod { next: first.last + 1 } }
  var first_year: List<Period> = [first]
  while first_year.size < schedule.periods_per_year() {
    latest = first_year[first_year.size - 1]
    next = schedule.period_of(latest.last + 1)
    proof calendar.periods_never_overlap(schedule, latest, next)
    first_year.push(next)
  }

  GoLive { schedule, day, cutoff, percent, first_year }
}

// Whether the entry missed the old system's last payroll.
pub fn GoLive.is_late(self, entry: Entry) -> Bool {
  claim result == not (entry.entered.instant < @cutoff.instant)

  entry.entered.instant >= @cutoff.instant
}

// Whether the entry could change what was paid, and a date alone leaves it open if it was late.
pub fn GoLive.is_close_call(self, entry: Entry) -> Bool {
  claim result
    == (entry.effective < @day
      and (is_on_date_alone(entry.entered, @cutoff) or is_on_date_alone(@cutoff, entry.entered)))

  entry.effective < @day
    and not (entry.entered.has_time and @cutoff.has_time)
    and entry_times.share_a_date(entry.entered, @cutoff)
}

// Whether `date` is a date alone, and `other` is on it, as written or in UTC.
spec fn is_on_date_alone(other: Entered, date: Entered) -> Bool {
  not date.has_time
    and (other.written_day == date.written_day
      or entry_times.utc_day(other.instant) == date.written_day)
}
