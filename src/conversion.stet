// Converts one employee's whole history.
import ./adjustments { Adjustment, adjusted_cents_in, base_cents_in }
import ./calendar { Calendar, Period, are_consecutive }
import ./corrections { Resolved }
import ./entries { Entry, have_own_lines }
import ./history { History, no_end }
import ./proration { Rule }
import ./records { Record, are_apart }

pub data Conversion {
  employee: Text,
  resolved: Resolved,
  history: History,
  periods: List<Period>,
  records: List<Record>,
  adjustments: List<Adjustment>,
}

// The periods from the first hire to the last termination. For someone who's still employed, they
// go on to the first period that's wholly after the last change, since every later one is the same.
fn periods_of(history: History, schedule: Calendar) -> List<Period> {
  claim are_consecutive(result)
  claim every spell in history.spells {
    result.size > 0
      and result[0].first <= spell.first
      and (if spell.last == no_end { spell.first } else { spell.last })
        <= result[result.size - 1].last
  }

  claim if history.spells.last()?.last == no_end {
    every stage in history.stages { stage.first < result[result.size - 1].last }
  }

  latest = history.spells.last() else return []
  hired = history.spells[0].first
  if latest.last != no_end { return schedule.periods(hired, latest.last) }
  last_change = max(latest.first, history.stages[history.stages.size - 1].first)
  schedule.periods(hired, schedule.period_of(last_change).last + 1)
}

pub fn convert(employee: Str, all: [Entry], schedule: Calendar, rule: Rule) -> Conversion {
  proved require have_own_lines(all), every entry in all { entry.employee == employee }
  claim if succeeds { result.employee == employee and result.resolved.settles(all) }
  claim if succeeds { are_apart(result.records) }
  claim if succeeds {
    every record in result.records { record.keeps_breaks(result.history) }
  }

  claim if succeeds {
    every period in result.periods {
      base_cents_in(period, result.records, rule) + adjusted_cents_in(period, result.adjustments)
        == rule.old_cents(result.history, period)
    }
  }

  resolved = corrections.resolve(all)
  history = History.new(resolved.standing)
  periods = periods_of(history, schedule)
  built = records.build(history, periods)
  adjusted = adjustments.build(history, periods, built, rule)
  Conversion { employee, resolved, history, periods, records: built, adjustments: adjusted }
}

// Why a record ends. One that's ongoing has no end date, and goes on past the converted periods.
pub type Ending = change | termination | ongoing

pub fn Conversion.ending_of(self, record: Record) -> Ending {
  if not @history.is_employed(record.last + 1) { return :termination }
  if record.last == @periods[@periods.size - 1].last { :ongoing } else { :change }
}
