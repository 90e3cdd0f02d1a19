// A lemma that says where any period falls among the stretches.
part of stretches

// A period that isn't a stretch by itself is inside a steady one, or outside them all.
pub proof fn place_of(divided: Stretches, history: History, schedule: Calendar, period: Period) {
  require divided.fit(history, schedule), schedule.has_period(period)

  spec all = divided.all
  claim divided.periods.has(period)
    or all.is_empty()
    or period.last < all[0].first
    or all[all.size - 1].last < period.first
    or any span in all { is_steady_around(period, span, history) }

  if all.is_empty() { return }
  prove every one in divided.periods {
    one == period or one.last < period.first or period.last < one.first
  } by {
    calendar.periods_never_overlap(schedule, one, period)
  }

  // No stretch begins partway through the period, so the one that holds its first day holds it all.
  prove every span in all { span.first <= period.first or period.last < span.first } by {
    calendar.only_first_day_begins(schedule, period, span.first)
  }
}
