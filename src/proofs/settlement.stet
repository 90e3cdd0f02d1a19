// Lemmas for the employees who have no late entry.
part of settlement

proof fn no_late_entry_leaves_no_arrears(
  converted: Conversion,
  all: [Entry],
  at_cutoff: History,
  found: [Arrear],
  go_live: GoLive,
) {
  require every entry in all { entry.employee == converted.employee }
  require converted.resolved.settles(all),
    at_cutoff.follows(standing_at(go_live.cutoff.instant, all))
  require are_arrears(
    found, at_cutoff, converted.history, converted.schedule, converted.rule, go_live.day,
  )
  claim if every entry in all { entry.entered.instant < go_live.cutoff.instant } {
    found.is_empty()
  }

  if all.any(entry => entry.entered.instant >= go_live.cutoff.instant) { return }
  known = standing_at(go_live.cutoff.instant, all)
  prove all.filter(entry => not (entry.entered.instant >= go_live.cutoff.instant)) == all
  if found.first() is some(one) {
    prove every day in one.period.first..one.period.last + 1 {
      proration.yearly_micros_on(at_cutoff, day)
        == proration.yearly_micros_on(converted.history, day)
    } by {
      same_entries_give_the_same_rate(converted, at_cutoff, known, day)
    }

    proration.same_rates_earn_the_same(converted.rule, at_cutoff, converted.history, one.period)
  }
}

proof fn same_entries_give_the_same_rate(
  converted: Conversion,
  at_cutoff: History,
  known: [Entry],
  day: Day,
) {
  require at_cutoff.follows(known)
  require every entry in known { converted.resolved.standing.has(entry) }
  require every entry in converted.resolved.standing {
    known.has(entry) and entry.employee == converted.employee
  }

  claim proration.yearly_micros_on(at_cutoff, day)
    == proration.yearly_micros_on(converted.history, day)

  standing = converted.resolved.standing
  prove is_employed_on(known, day) == is_employed_on(standing, day)
  prove at_cutoff.employs(day) == converted.history.employs(day)
  if converted.history.employs(day) {
    prove converted.history.stage_number(day) >= 0
    prove timeline.has_pay_and_hours(known, day)
    prove at_cutoff.stage_number(day) >= 0
    a = at_cutoff.stages[at_cutoff.stage_number(day)]
    b = converted.history.stages[converted.history.stage_number(day)]
    prove holds_on(standing, :pay(a.pay), day) and holds_on(standing, :hours(a.hours), day)
    timeline.values_are_unambiguous(standing, :pay(a.pay), :pay(b.pay), day)
    timeline.values_are_unambiguous(standing, :hours(a.hours), :hours(b.hours), day)
  }
}
