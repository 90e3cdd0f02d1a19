import csv
import random
import time { Timestamp }
import ./entry_times { Entered }
import ./helpers { day, header, spaces }
import ./terms { Pay }

fn problems_in(text: Str) -> List<Text> {
  _ = read(text) catch e {
    return e.found.map(problem => "{problem.line}: {problem.message}")
  }

  []
}

test "each kind of change is read" {
  entries = read(
    header + """
      7,hire,2026-01-05,,2026-01-02
      7,pay,2026-01-05,21.50/hour,2026-01-02
      7,hours,2026-01-05,37.5,2026-01-02
      7,department,2026-01-05,"Parts, East",2026-01-02
      7,termination,2026-03-01,,2026-01-02
      7,termination,2026-03-01,(void),2026-01-03
      """
  )
  expect entries.map(entry => entry.change) == [
    :hire,
    :pay(:hourly(21.5)),
    :hours(37.5),
    :department("Parts, East"),
    :termination,
    :void(:termination),
  ]
}

test "(void) in any mix of cases withdraws an entry of any field" {
  field = each(Field.all)
  value = "({each("v", "V")}{each("o", "O")}{each("i", "I")}{each("d", "D")})"
  expect read(header + "7,{field.name},2026-01-05,{value},2026-01-02")[0].change == :void(field)
}

test "a department that only resembles it is a department" {
  name = each("VOID", "(VOID", "(Voids)", "(void) East")
  expect read(header + "7,department,2026-01-05,{name},2026-01-02")[0].change == :department(name)
}

test "a spreadsheet's headings, spaces, blank rows and extra columns are accepted" {
  text = "\u{feff}Entered,Name, Employee,Field,Value,Effective\r\n,,,,,\r\n"
    + "1970-01-01,Ann, 007 ,hire,,2026-01-05\r\n"
  expect read(text) == [
    Entry {
      line: 3,
      employee: "007",
      effective: day("2026-01-05"),
      change: :hire,
      entered: Entered { instant: Timestamp.of(Moment.epoch()), written_day: 0, has_time: false },
    },
  ]
}

test "spaces and tabs around any cell are ignored" {
  expect read(header + " 7\t, department ,\t2026-01-05 , Parts East , 2026-01-02 ")
    == read(header + "7,department,2026-01-05,Parts East,2026-01-02")
}

test "so are those around a quoted cell" {
  expect read(header + `7, department, 2026-01-05, "Parts, East" , 2026-01-02`)
    == read(header + `7,department,2026-01-05,"Parts, East",2026-01-02`)
}

fn some_spaces(edit rng: random.Rng) -> Text {
  all = spaces.char_list()
  var text = ""
  for _ in 0..rng.below(3) { text.push_char(all[rng.below(all.size)]) }
  text
}

// Writes a cell with spaces around it. If it's quoted, they're on both sides of each quote.
fn with_spaces(cell: Str, edit rng: random.Rng) -> Text {
  padded = "{some_spaces(edit rng)}{cell}{some_spaces(edit rng)}"
  if not cell.has(',') and not cell.has('"') and rng.below(2) == 0 { return padded }
  "{some_spaces(edit rng)}\"{padded.replace("\"", "\"\"")}\"{some_spaces(edit rng)}"
}

test "spaces of any kind around any cell change no entry, and those inside it stay" (seed: u64) {
  var rng = random.new(seed), text = each("", "\u{feff}") + ""
  ending = each("\n", "\r\n")
  id = "Lee{some_spaces(edit rng)}à"
  name = ["12", "\"", "\"", ",", "\"", "Süd"].join(some_spaces(edit rng))
  cells: List<List<Text>> = [
    ["employee", "field", "effective", "value", "entered"],
    [id, "hire", "2026-01-05", "", "2026-01-02"],
    [id, "pay", "2026-01-05", "21.50/hour", "2026-01-02 09:30"],
    ["", "", ""],
    [id, "hours", "2026-01-05", "37.5", "2026-01-02"],
    [id, "department", "2026-01-05", name, "2026-01-02"],
    [id, "department", "2026-01-05", "(void)", "2026-01-03"],
  ]
  var plain = csv.Writer.for_programs(',')
  for row in cells {
    plain.write_row(row)
    text += row.map(cell => with_spaces(cell, edit rng)).join(",") + ending
  }

  entries = read(text)
  expect entries == read(plain.take_text())
  expect entries.all(entry => entry.employee == id) and entries[3].change == :department(name)
}

test "each kind of space is read as an ordinary one, even in a bad row" {
  space = "{each(spaces.char_list())}"
  expect problems_in(header.replace(",", "{space},{space}") + "{space}\n{space},{space}\n") == []
  for value in ["_", `_"_"_`, `"a"_"b"`, `"a"_b`, `a_"b"`, `_"a"_`, `_"a`, `"a"_,_"b"`, `"a"_"_"`] {
    row = "7,department,2026-01-05,{value},2026-01-02"
    expect problems_in(header + row.replace("_", space))
      == problems_in(header + row.replace("_", " "))
  }
}

test "what isn't a space separator stays in a name, even if it can't be seen" {
  mark = each("\u{b}", "\u{c}", "\u{85}", "\u{180e}", "\u{200b}", "\u{2028}", "\u{feff}")
  expect read(header + "7,department,2026-01-05,{mark}Parts{mark},2026-01-02")[0].change
    == :department("{mark}Parts{mark}")
}

test "but a row that holds only such characters is blank" {
  mark = each("\u{b}", "\u{c}", "\u{85}", "\u{200b}", "\u{2028}", "\u{feff}")
  expect read(header + "{mark}\n{mark},,{mark},,\n").is_empty()
}

test "and of those, a heading ignores just the form feed" {
  mark = each("\u{b}", "\u{85}", "\u{200b}", "\u{2028}", "\u{feff}")
  expect problems_in(header.replace("value", "value{mark}")) == ["1: no value column"]
}

expect problems_in(header.replace(",", " \u{c} ,")) == []

test "a bad amount is named with its rule, and a termination takes no value" {
  expect problems_in(
    header + """
      7,pay,2026-01-05,52000,2026-01-02
      7,hours,2026-01-05,169,2026-01-02
      7,termination,2026-01-05,quit,2026-01-02
      """
  )
    == [
      "2: pay must be like 52000.00/year (0 to 100 billion) or 21.5025/hour (0 to 10 million)",
      "3: hours must be from 0 to 168 a week, with at most two decimals",
      "4: a hire or a termination takes no value, except (void)",
    ]
}

// Returns none if the row is bad.
fn pay_in(value: Str) -> Pay? {
  entries = read(header + "7,pay,2026-01-05,\"{value}\",2026-01-02") catch _ { return none }
  :pay(pay) = entries[0].change else panic("it's a pay row")
  pay
}

type Digits = Int where 1 <= it <= 99_999
type Zeros = Int where 0 <= it <= 6

// Real salaries are round, so these end in zeros.
test "a salary is read as it was meant, or is refused if its thousands are set apart" (
  digits: Digits,
  zeros: Zeros,
) {
  whole = digits * Int(10).pow(zeros)
  (lead, separator) = (each("", "+", "0"), each(".", ",", " ", "\u{a0}", "'"))
  cents = each("", ".00", ".0000")
  expect pay_in("{lead}{whole}{cents}/year") == :yearly(terms.Money.units(whole * 100))
  if whole >= 1000 {
    grouped = "{lead}{whole.with_commas().replace(",", separator)}"
    expect pay_in("{grouped}{cents}/year") is none
    expect pay_in("{grouped},00/year") is none
  }
}

test "three decimals are refused just in a salary below 1000" {
  for whole in 0..=1100 {
    for decimals in ["", "5", "50", "500", "5000", "50000"] {
      cents = whole * 100 + if decimals == "" { 0 } else { 50 }
      amount = "{whole}.{decimals}"
      expect pay_in("{amount}/hour") == :hourly(terms.Rate.units(cents * 100))
      if whole < 1000 and decimals == "500" {
        expect pay_in("{amount}/year") is none
      } else {
        expect pay_in("{amount}/year") == :yearly(terms.Money.units(cents))
      }
    }
  }
}

test "every bad row is named" {
  expect problems_in(
    header + """
      ,hire,2026-01-05,,2026-01-02
      7,bonus,2026-01-05,5,2026-01-02
      7,termination,9999-12-31,,2026-01-02
      7,hire,2026-01-05,yes,2026-01-02
      7,department,2026-01-05,,2026-01-02
      7,hours,2026-01-05,40,2026-01-02 25:00
      7,department,2026-01-05,"Parts,2026-01-02
      """
  )
    == [
      "2: the employee is blank",
      "3: field must be hire, pay, hours, department or termination",
      "4: effective must be a date like 2026-01-31, in years 1 to 9998",
      "5: a hire or a termination takes no value, except (void)",
      "6: the department is blank",
      "7: entered must be like 2026-01-31 or 2026-01-31 14:05:00",
      "8: a quote isn't closed",
    ]
}

// Each of these is a row with one mistake, or none.
table Sample      | text: Str                                 | problem: Str {
  good            | `7,hours,2026-01-05,40,2026-01-02`        | ""
  quoted          | `7,department,2026-01-05,"Parts, East",2026-01-02` | ""
  padded          | `7,department,2026-01-05, "Parts, East" ,2026-01-02` | ""
  empty           | ""                                        | ""
  blank_and_short | " , "                                     | ""
  bad_value       | `7,department,2026-01-05,,2026-01-02`     | "the department is blank"
  long            | `7,pay,2026-01-05,52,000/year,2026-01-02` | "number of cells"
  short           | `7,hire,2026-01-05,2026-01-02`            | "number of cells"
  stray_quote     | `7,department,2026-01-05,5" Pipe,2026-01-02` | "quote"
  after_quote     | `7,department,2026-01-05,"Big" Parts,2026-01-02` | "quote"
  open_quote      | `7,department,2026-01-05,"Parts,2026-01-02` | "quote"
  ditto           | `7,department,2026-01-05,",2026-01-02`    | "quote"
  cr_in_cell      | "7,department,2026-01-05,\"Parts\rEast\",2026-01-02" | "line break"
  padded_and_open | `7,department,2026-01-05, "Parts,2026-01-02` | "quote"
}

test "a bad row never hides another, and no good row is blamed" {
  ending = each("\n", "\r\n")
  for first in Sample.all {
    for second in Sample.all {
      for third in Sample.all {
        var text = header + "", expected = List<(Int, Str)>()
        for sample in [first, second, third] {
          if not sample.problem.is_empty() { expected.push((text.count("\n") + 1, sample.problem)) }
          text += sample.text + ending
        }

        found = problems_in(text)
        expect found.size == expected.size
        for at, (line, words) in expected {
          expect found[at].starts_with("{line}: ") and found[at].contains(words)
        }
      }
    }
  }
}

table Piece       | text: Str {
  row             | "7,hire,2026-01-05,,2026-01-02\n"
  quote           | "\""
  comma           | ","
  line_feed       | "\n"
  carriage_return | "\r"
  space           | " "
  word            | "x"
}

test "however the quotes and line breaks fall, no line is named twice or out of order" (
  pieces: List<Piece>,
) {
  text = header + pieces.map(piece => piece.text).join("")
  lines = read(text).map(entry => entry.line) catch e { e.found.map(problem => problem.line) }
  expect lines.is_sorted() and Set.of(lines).size == lines.size
  expect lines.all(line => 2 <= line <= text.count("\n") + 1)
}

test "however they fall, each line is read as it would be alone" (pieces: List<Piece>) {
  text = pieces.map(piece => piece.text).join("")
  var expected = List<Text>(), line = 1
  for row in text.replace("\n", "\n|").split('|') {
    line += 1
    expected += problems_in(header + row).map(problem => "{line}:{problem.trim_prefix("2:")}")
  }

  expect problems_in(header + text) == expected
}

table Cell    | text: Str           | is_good: Bool {
  plain       | "Parts"             | true
  quoted      | `"Pipe 12"", East"` | true
  ditto       | `"`                 | false
  padded      | ` " `               | false
  opens       | `"Parts`            | false
  closes      | `East"`             | false
  split_by_cr | "\"Parts\rEast\""   | false
}

type Cells = List<(Cell, Cell)> where it.size <= 4

test "every line is one entry or is named, whatever its value and its note hold" (
  cells: Cells,
  ends_in_crlf: Bool,
) {
  var text = header.replace("\n", ",note\n"), bad_lines = List<Int>()
  for at, (value, note) in cells {
    text += "7,department,2026-01-05,{value.text},2026-01-02,{note.text}\n"
    if not (value.is_good and note.is_good) { bad_lines.push(at + 2) }
  }

  entries = read(if ends_in_crlf { text.replace("\n", "\r\n") } else { text }) catch e {
    expect e.found.map(problem => problem.line) == bad_lines
    return
  }

  expect bad_lines == []
  expect entries.map(entry => entry.line) == List.filled_by(cells.size, at => at + 2)
}

test "no kind of line break is let into a heading or a blank row" {
  line_break = each("\n", "\r\n", "\r")
  expect problems_in("\"my{line_break}note\",{header}").map(problem => problem[..2]) == ["1:"]
  expect problems_in("{header},\"{line_break}\",\n").map(problem => problem[..2])
    == if line_break == "\r" { ["2:"] } else { ["2:", "3:"] }
}

test "an unquoted thousands separator doesn't end the reading" {
  expect problems_in(
    header + "7,pay,2026-01-05,52,000/year,2026-01-02\n,hire,2026-01-05,,2026-01-02"
  ) == ["2: a row has a different number of cells than the header", "3: the employee is blank"]
}

test "both lines of a cell with a line break are named, and the rows after it keep their lines" {
  text = header + "7,department,2026-01-05,\"A\r\nB\",2026-01-02\n\n,hire,2026-01-05,,2026-01-02"
  expect problems_in(text) == [
    "2: a quote isn't closed",
    "3: an unquoted cell contains a quote",
    "5: the employee is blank",
  ]
}

test "an extra column may be repeated, and one that's needed may not" {
  expect problems_in("note,note,{header}a,b,7,hire,2026-01-05,,2026-01-02") == []
  expect problems_in(",,\n\nValue,{header}") == ["3: more than one value column"]
}

expect problems_in("employee,\"field\n7,hire\n") == ["1: a quote isn't closed"]
expect problems_in("employee,field,value\n") == ["1: no effective column", "1: no entered column"]
expect problems_in("").size == 5
expect read(header).is_empty()
