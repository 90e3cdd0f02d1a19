// Converts a whole export, an employee at a time.
import ./calendar { Calendar }
import ./conversion { Conversion }
import ./doubts { Doubts }
import ./employees { are_entries_of }
import ./entries { Entry, have_own_lines }
import ./exports
import ./go_live { GoLive }
import ./handover { Handover }
import ./losses
import ./problems { Problem, Problems }
import ./proration { Rule }
import ./renames { Renames }
import ./tables { Table }

pub type Migration {
  employee_count: Int = 0,
  records: Table = Table(:records),
  adjustments: Table = Table(:adjustments),
  report: Table = Table(:report),
  unused_old_names: List<Text> = [],
  doubts: Doubts = Doubts(),
  handover: Handover? = none,
}

pub fn migrate(
  export: Str,
  schedule: Calendar,
  rule: Rule,
  go_live: GoLive? = none,
  renames: Renames = Renames(),
) -> Migration {
  proved require rule.periods_per_year == schedule.periods_per_year()
  proved require if go_live is some(given) { given.schedule == schedule }

  convert_all(exports.read(export), schedule, rule, go_live, renames)
}

fn convert_all(
  take all: List<Entry>,
  schedule: Calendar,
  rule: Rule,
  go_live: GoLive?,
  renames: Renames,
) -> Migration {
  proved require have_own_lines(all), rule.periods_per_year == schedule.periods_per_year()
  proved require if go_live is some(given) { given.schedule == schedule }

  // An employee is converted from all of their entries and no others, under the given options.
  claim before conversion.convert(employee, own, used_schedule, used_rule, used_renames) {
    are_entries_of(own, employee, old all)
      and used_schedule == schedule
      and used_rule == rule
      and identical(used_renames, renames)
  }

  // Nobody is left out, and nobody is written twice.
  claim if succeeds {
    every entry in old all {
      any Migration.add(_, added, _) returned _ { added.employee == entry.employee }
    }
  }

  claim before Migration.add(_, next, _) {
    every Migration.add(_, added, _) returned _ { added.employee < next.employee }
  }

  // Going live settles each of them once, from the same entries and under the given options.
  claim before Handover.add(handover, converted, own) {
    are_entries_of(own, converted.employee, old all)
      and go_live == handover.go_live
      and last Migration.add(_, added, _) returned _
      and added.employee == converted.employee
  }

  claim before Handover.add(_, next, _) {
    every Handover.add(_, done, _) returned _ { done.employee < next.employee }
  }

  claim if succeeds and go_live is not none { Handover.add.calls.size == Migration.add.calls.size }

  // The export is refused just when one of its employees is.
  claim fails == (conversion.convert failed)

  // The sort is stable, so each employee's entries stay in the order of their lines.
  all.sort_by(entry => entry.employee[..])

  var migration = Migration {
    unused_old_names: renames.unused_in(all),
    handover: go_live.map(given => Handover(given)),
  }

  var found = List<Problem>()
  groups = employees.group(all)
  for at, own in groups {
    invariant every Migration.add(_, added, _) returned _ {
      at > 0 and added.employee <= groups[at - 1][0].employee
    }

    invariant every Handover.add(_, done, _) returned _ {
      at > 0 and done.employee <= groups[at - 1][0].employee
    }

    invariant migration.handover?.go_live == go_live
    invariant go_live is none or Handover.add.calls.size == Migration.add.calls.size
    invariant not found.is_empty() or every done in groups[..at] {
      any Migration.add(_, added, _) returned _ { added.employee == done[0].employee }
    }

    converted = conversion.convert(own[0].employee, own, schedule, rule, renames) catch problem {
      found.push(problem)
      continue
    }

    migration.add(converted, first_line: own[0].line)
    if edit migration.handover is some(handover) { handover.add(converted, own) }
  }

  if not found.is_empty() {
    fail Problems { found: found.sorted_by(problem => problem.line) }
  }

  migration
}

fn Migration.add(edit self, converted: Conversion, first_line: Int) {
  lost = losses.find(converted)
  @employee_count += 1
  @records.add_records(converted)
  @adjustments.add_adjustments(converted)
  @report.add_losses(lost)
  @doubts.add(converted, lost, first_line)
}

pub fn Migration.summary(self) -> Text {
  people = @employee_count.with_noun("employee", "employees")
  records = @records.row_count.with_noun("record", "records")
  adjustments = @adjustments.row_count.with_noun("adjustment", "adjustments")
  reported = @report.row_count.with_noun("loss", "losses")
  first_line = "{people}: {records}, {adjustments}, {reported} reported"
  if @handover is some(handover) { "{first_line}\n{handover.summary()}" } else { first_line }
}

// What someone should look at before the files are imported.
pub fn Migration.warnings(self) -> List<Text> {
  var warnings =
    @unused_old_names.map(name => "--rename: no department in the export is called \"{name}\"")
  warnings.append(@doubts.warnings())
  if @handover is some(handover) { warnings.append(handover.warnings()) }
  warnings
}

// Each file's name and contents.
pub fn Migration.into_files(take self) -> List<(Text, Text)> {
  var files: List<(Text, Text)> = [
    (take @records).into_file(),
    (take @adjustments).into_file(),
    (take @report).into_file(),
  ]
  if take @handover is some(handover) { files.append(handover.into_files()) }
  files
}
