// The command: reads its options and the export, and saves the converted files.
import cli
import file_trees
import io
import system
import time { Date }
import ./calendar { Calendar, EffectiveDay }
import ./entries
import ./entry_times
import ./go_live { GoLive, Percent }
import ./migration
import ./proration { CountedDays, Rounding, Rule }
import ./renames

type Frequency = weekly | biweekly | semimonthly | monthly

// Converts dated changes of pay, hours and department into records that begin on pay period
// boundaries, with adjustments for the difference.
data Options {
  export: cli.File,  // a CSV file with the columns employee, field, effective, value and entered
  out: cli.File,  // the folder to create
  frequency: Frequency,  // how often people are paid
  anchor: Date?,  // the first day of any weekly or biweekly period
  prorate_by: CountedDays,  // the days that the old system shared a period's pay between
  rounding: Rounding = :half_up,  // how pay is rounded to cents
  round_each_rate: Bool,  // round each run of days at one rate, and not just the period's total
  rename: List<Text> = [],  // give a department a new name in records.csv
  go_live: Date?,  // the first day that the new software pays, which must begin a period
  cutoff: Text?,  // entries from this time on missed the last payroll (default: the go-live date)
  recover: Percent?,  // the most of a period's pay that's recovered (default: 10)
}

Options is cli.Cli {
  export as "EXPORT",
  out as "-o --out FOLDER",
  frequency as "--frequency",
  anchor as "--anchor DATE",
  prorate_by as "--prorate-by",
  rounding as "--rounding",
  rename as "--rename OLD=NEW",
  go_live as "--go-live DATE",
  cutoff as "--cutoff WHEN",
  recover as "--recover PERCENT"
}

const program = "payperiods"
const default_percent: Percent = 10

// Options that can each be read, but don't make sense.
data Misuse { message: Text }

// Fails if the anchor is missing where it's needed, or given where it would be ignored.
fn calendar_of(frequency: Frequency, anchor: Date?) -> Calendar {
  match (frequency, anchor) {
    (:weekly, some(date)) => :weekly(date.day_number())
    (:biweekly, some(date)) => :biweekly(date.day_number())
    (:semimonthly, none) => :semimonthly
    (:monthly, none) => :monthly
    else => fail Misuse {
      message: "--anchor is needed for weekly and biweekly periods, and only for those",
    }
  }
}

// Returns none without --go-live, and fails if the options for it are wrong.
fn go_live_of(options: Options, schedule: Calendar) -> GoLive? {
  claim if succeeds and result is some(given) { given.schedule == schedule }

  date = options.go_live else {
    if options.cutoff is none and options.recover is none { return none }
    fail Misuse { message: "--cutoff and --recover need --go-live" }
  }

  day = EffectiveDay.of(date.day_number())
    else fail Misuse { message: "--go-live must be in years 1 to 9998" }
  cutoff = entry_times.read(options.cutoff else "{date}")
    else fail Misuse { message: "--cutoff must be like 2026-01-31 or 2026-01-31 14:05:00" }
  GoLive(schedule, day, cutoff, options.recover else default_percent) catch refused {
    fail Misuse {
      message: "--go-live must begin a period, and the next begins on {calendar.date(refused.next)}",
    }
  }
}

table rename_message(mistake: renames.Mistake) -> Text {
  :not_utf8(argument)    => "--rename \"{argument}\" has a name that isn't UTF-8"
  :no_equals_sign(value) => "--rename must be like Parts=410, and \"{value}\" has no ="
  :bad_name(value)       => "--rename \"{value}\" has a name that's empty, has a line break or is (void)"
  :repeated(old_name)    => "--rename is given twice for \"{old_name}\""
}

// The folder appears whole or not at all, and only its owner can read the files.
fn save(folder: Path, files: [(Text, Text)]) {
  options = system.TreeOptions { max_total_bytes: Size.largest(), allow_empty_target: true }
  file_trees.save_tree_with(folder, options, (edit tree) => {
    for (name, contents) in files { tree.add_file(name, fill: add => add(contents)) }
  })
}

fn tell(message: Str) { io.print_error("{program}: {message}") }

// Returns the exit code, for main to return.
fn stop(exit_code: u8, message: Str) -> u8 {
  tell(message)
  exit_code
}

fn stop_for(misuse: Misuse) -> u8 { stop(2, "{misuse.message} (see --help)") }

fn main() -> u8 {
  // Nothing is written unless the whole export has converted, and then only by one save.
  claim never uses files except [files.read, save]
  claim before save(_, _) { migration.migrate returned _ }
  claim save.calls.size <= 1
  claim if migration.migrate returned _ { (result == 0) == (save returned _) }
  claim if result == 0 { save returned _ or cli.report called }

  options = cli.read<Options>(program) catch e { return cli.report(e) }
  schedule = calendar_of(options.frequency, options.anchor) catch e { return stop_for(e) }
  going_live = go_live_of(options, schedule) catch e { return stop_for(e) }
  renamed = renames.read(options.rename) catch e { return stop(2, rename_message(e)) }
  rule = Rule {
    periods_per_year: schedule.periods_per_year(),
    days: options.prorate_by,
    rounding: options.rounding,
    rounds_each_rate: options.round_each_rate,
  }

  export = io.read_text(options.export.path()) catch e { return stop(2, "{e}") }
  migrated = migration.migrate(export, schedule, rule, going_live, renamed) catch problems {
    for problem in problems.found { tell("line {problem.line}: {problem.message}") }
    return 1
  }

  summary = migrated.summary()
  warnings = migrated.warnings()
  save(options.out.path(), migrated.into_files()) catch e {
    reason: LogLine = "{e}"  // As a Text, it wouldn't name the folder.
    return stop(3, reason)
  }

  for warning in warnings { tell("warning: {warning}") }
  Console.print(summary)
  0
}
