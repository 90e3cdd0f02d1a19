// Reads the old system's export, which has a row for each dated change.
import ./calendar
import ./csv_rows { Rows }
import ./entries { Entry, Field, have_own_lines }
import ./entry_times
import ./padding
import ./problems { Problem, Problems }
import ./values

data Row { employee: Str, field: Str, effective: Str, value: Str, entered: Str }

const column_names: List<Text> = ["employee", "field", "effective", "value", "entered"]

// `positions` says where each of `column_names` is.
data Header { cell_count: Int, positions: List<Int> }

fn Row.entry(self, line: Int) -> Entry {
  if @employee.is_empty() { fail Problem { line, message: "the employee is blank" } }
  field = Field.from_name(@field)
    else fail Problem { line, message: "field must be hire, pay, hours, department or termination" }

  effective = calendar.read_day(@effective) else fail Problem {
    line,
    message: "effective must be a date like 2026-01-31, in years 1 to 9998",
  }

  change = values.read_change(field, @value) catch mistake {
    fail Problem { line, message: mistake.message }
  }

  entered = entry_times.read(@entered)
    else fail Problem { line, message: "entered must be like 2026-01-31 or 2026-01-31 14:05:00" }

  Entry { line, employee: @employee, effective, change, entered }
}

fn Header.new(cells: [Text], line: Int) -> Header {
  names = cells.map(cell => padding.trim_heading(cell).lower_ascii())
  var positions = List<Int>(), found = List<Problem>()
  for name in column_names {
    match names.find(name) {
      none => found.push(Problem { line, message: "no {name} column" })
      some(at) if names[at + 1..].has(name) =>
        found.push(Problem { line, message: "more than one {name} column" })
      some(at) => positions.push(at)
    }
  }

  if not found.is_empty() { fail Problems { found } }
  Header { cell_count: cells.size, positions }
}

fn Header.entry(self, cells: [Text], line: Int) -> Entry {
  if cells.size != @cell_count { fail csv_rows.bad_row(line, :wrong_cell_count) }
  row = Row {
    employee: padding.trim(cells[@positions[0]]),
    field: padding.trim(cells[@positions[1]]),
    effective: padding.trim(cells[@positions[2]]),
    value: padding.trim(cells[@positions[3]]),
    entered: padding.trim(cells[@positions[4]]),
  }

  row.entry(line)
}

// Returns the entries in the order of their lines.
pub fn read(text: Str) -> List<Entry> {
  claim if succeeds { have_own_lines(result) }

  var rows = Rows(text)
  has_header = rows.next() catch problem { fail Problems { found: [problem] } }
  header = if has_header { Header(rows.cells(), rows.line) } else { Header([], 1) }
  var entries = List<Entry>(), found = List<Problem>()
  loop {
    invariant every j in 0..entries.size {
      every i in 0..j { entries[i].line < entries[j].line }
    }

    entry = {
      if not rows.next() { break }
      header.entry(rows.cells(), rows.line)
    } catch problem {
      found.push(problem)
      continue
    }

    if entries.last() is some(latest) and latest.line >= entry.line {
      panic("each row is on a later line")
    }

    entries.push(entry)
  }

  if not found.is_empty() { fail Problems { found } }
  entries
}
