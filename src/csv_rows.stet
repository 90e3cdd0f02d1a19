// Reads CSV in which a row is one line, so that a stray quote can't swallow the rows after it.
import csv
import ./padding
import ./problems { Problem }

// The rows that aren't blank. `line` is the number of the last line that was read.
pub type Rows { unread: Str, reader: csv.LineReader, pub readonly line: Int = 0 }

pub fn Rows.new(text: Str) -> Rows {
  options = csv.Options {
    leniency: csv.Leniency { trim_around_quotes: true },
    max_row_bytes: Size.largest(),
  }

  Rows { unread: text, reader: csv.line_reader_with(options) }
}

// Moves to the next row, or returns false at the end. It fails for a line that isn't a whole row of
// CSV, and can then go on with the next.
pub fn Rows.next(edit self) -> Bool {
  loop {
    text = @next_line() else return false
    match @parse(text) {
      :row if @reader.row.any(cell => cell.has('\r')) => fail Problem {
        line: @line,
        message: "a cell has a line break",
      }
      :row => if not padding.is_blank_row(@reader.row) { return true }
      :need_input => {}
      :invalid(kind) => fail bad_row(@line, kind)
    }
  }
}

// The cells of the row that `next` moved to. They may still have padding.
pub fn Rows.cells(self) -> [Text] { @reader.row }

pub fn bad_row(line: Int, kind: csv.ErrorKind) -> Problem {
  Problem { line, message: "{kind.message()}" }
}

// Returns the next line, with its line break.
fn Rows.next_line(edit self) -> Str? {
  if @unread.is_empty() { return none }
  end = (@unread.find('\n') else @unread.size - 1) + 1
  line = @unread[..end]
  @unread = @unread[end..]
  @line += 1
  line
}

fn Rows.parse(edit self, line: Str) -> csv.LineResult {
  // The reader skips ASCII padding around quotes by itself, and padding inside a cell is trimmed
  // later. So most lines are spared the time that rewriting takes.
  needs_rewriting = not line.is_ascii() and line.has('"')
  step = if needs_rewriting {
    @reader.add_line(padding.plain_around_quotes(line))
  } else {
    @reader.add_line(line)
  }

  if @reader.is_mid_row() { @reader.end() } else { step }
}
