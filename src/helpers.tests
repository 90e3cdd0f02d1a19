import ./calendar { Calendar, Day, Period, Span }
import ./conversion { Conversion }
import ./corrections
import ./entries { Entry }
import ./entry_times
import ./exports
import ./go_live { GoLive, Percent }
import ./history { History, Reconstruction }
import ./proration { CountedDays, Rounding, Rule }
import ./renames
import ./settlement { Settlement }

pub fn day(text: Str) -> Day { calendar.read_day(text) else panic("a test has a bad date") }

pub fn period(first: Str, last: Str) -> Period { Span { first: day(first), last: day(last) } }

// Every period from the one that holds `first` to the one that holds `last`.
pub fn periods(schedule: Calendar, first: Str, last: Str) -> List<Period> {
  var listed: List<Period> = [schedule.period_of(day(first))]
  while listed[listed.size - 1].last < day(last) {
    listed.push(schedule.period_of(listed[listed.size - 1].last + 1))
  }

  listed
}

pub const header = "employee,field,effective,value,entered\n"

// A tab, and each of Unicode's space separators.
pub const spaces = "\t \u{a0}\u{1680}\u{2000}\u{2001}\u{2002}\u{2003}\u{2004}\u{2005}\u{2006}"
  + "\u{2007}\u{2008}\u{2009}\u{200a}\u{202f}\u{205f}\u{3000}"

// Reads rows of an export. The first is on line 2.
pub fn rows(text: Str) -> List<Entry> { exports.read(header + text) }

// Four rows that hire someone for 40 hours a week: the hire, the pay, the hours and the department.
// The id and the department are cells of CSV, so they may be quoted or padded.
pub fn hired(
  on: Str = "2026-01-01",
  pay: Str = "36000/year",
  id: Str = "7",
  department: Str = "Parts",
  entered: Str = "2026-01-01",
  hours_entered: Str? = none,
) -> Text {
  """
    {id},hire,{on},,{entered}
    {id},pay,{on},{pay},{entered}
    {id},hours,{on},40,{hours_entered else entered}
    {id},department,{on},{department},{entered}

    """
}

// Rows for employee 7, each from a field, an effective date and a value.
pub fn changes(cells: [(Str, Str, Str)]) -> Text {
  cells.map(((field, effective, value)) => "7,{field},{effective},{value},2026-01-01\n").join("")
}

pub fn history_of(text: Str) -> History { History.new(corrections.resolve(rows(text)).standing) }

pub fn reconstruction_of(text: Str) -> Reconstruction {
  history.reconstruct(corrections.resolve(rows(text)).standing)
}

pub fn monthly_rule(days: CountedDays = :workdays, rounding: Rounding = :half_up) -> Rule {
  Rule { periods_per_year: 12, days, rounding }
}

// Converts employee 7's rows, by the month. `renamed` has values such as Parts=410.
pub fn conversion_of(text: Str, days: CountedDays = :workdays, renamed: [Text] = []) -> Conversion {
  conversion.convert("7", rows(text), :monthly, monthly_rule(days), renames.read(renamed))
}

// The cutoff is that date.
pub fn going_live(schedule: Calendar, on: Str, percent: Percent = 10) -> GoLive {
  cutoff = entry_times.read(on) else panic("a test has a bad date")
  GoLive(schedule, day(on), cutoff, percent)
}

// Someone who's paid 3,000 a month from March 2026, by calendar days, and goes live on June 1. The
// cutoff is the start of that day.
pub data JuneScene { all: List<Entry>, converted: Conversion, plan: GoLive }

// `lines` has their rows after the hire.
pub fn JuneScene.new(lines: Str, percent: Percent = 10) -> JuneScene {
  text = hired("2026-03-01", "36000/year") + lines
  JuneScene {
    all: rows(text),
    converted: conversion_of(text, :calendar_days),
    plan: going_live(:monthly, "2026-06-01", percent),
  }
}

pub fn JuneScene.settled(self) -> Settlement { settlement.settle(@converted, @all, @plan) }

// Late rows which say that April's pay should have been this much a year, and May's as it was.
pub fn april_at(pay: Str) -> Text {
  "7,pay,2026-04-01,{pay}/year,2026-06-02\n7,pay,2026-05-01,36000/year,2026-06-02\n"
}
