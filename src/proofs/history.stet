// Lemmas that tie a pass through the events in date order to what timeline.stet says they mean.
part of history

// In date order, with no field twice on one day, and a day's hire before its termination.
spec fn is_chronological(events: [Entry]) -> Bool {
  every j in 0..events.size {
    every i in 0..j {
      events[i].effective < events[j].effective
        or (events[i].effective == events[j].effective
          and Int(events[i].change.field()) < Int(events[j].change.field()))
    }
  }
}

proof fn order_is_ignored(a: [Entry], b: [Entry]) {
  require every entry in a { b.has(entry) }, every entry in b { a.has(entry) }
  claim every day: Day { is_employed_on(a, day) == is_employed_on(b, day) }
  claim every entry in b { is_out_of_turn(a, entry) == is_out_of_turn(b, entry) }
  claim every day: Day { has_all_terms(a, day) == has_all_terms(b, day) }
  claim every day: Day { has_pay_and_hours(a, day) == has_pay_and_hours(b, day) }
  claim every day: Day {
    every change: Change { holds_on(a, change, day) == holds_on(b, change, day) }
  }

  claim every day: Day {
    is_set_by(a, :department, day) == is_set_by(b, :department, day)
  }
}

proof fn effect_of_event(events: [Entry], at: Int) {
  require is_chronological(events), 0 <= at < events.size

  spec event = events[at]
  spec is_open = is_employed_on(events[..at], latest_day)
  claim is_out_of_turn(events, event)
    == ((event.change is :hire and is_open) or (event.change is :termination and not is_open))
  claim every day: Day {
    is_employed_on(events[..at + 1], day)
      == if event.change is :hire {
        is_employed_on(events[..at], day) or day >= event.effective
      } else if event.change is :termination {
        is_employed_on(events[..at], day) and day <= event.effective
      } else {
        is_employed_on(events[..at], day)
      }
  }
}

// An event changes nothing before its own date, and nothing changes after it until the next.
proof fn effect_on_terms(events: [Entry], at: Int) {
  require is_chronological(events), 0 <= at < events.size

  spec event = events[at]
  claim every day: Day {
    every change: Change {
      holds_on(events[..at + 1], change, day)
        == if day < event.effective {
          holds_on(events[..at], change, day)
        } else {
          holds_on(events[..at + 1], change, latest_day)
        }
    }
  }
}

// Each hire is on a day of employment, and there are terms from the first of those on.
proof fn terms_last_from_the_first_hire(history: History, standing: [Entry]) {
  require history.follows(standing)
  require if history.spells.size > 0 { history.has_terms(history.spells[0].first) }
  claim history.has_terms_while_employed()
  claim every entry in standing {
    if entry.change is :hire { has_all_terms(standing, entry.effective) }
  }
}
