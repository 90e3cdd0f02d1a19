// What's ignored around the export's text. Padding is tabs and Unicode's space separators. A cell,
// a heading and a blank row each have their own rule, because they differ in what could be lost.
import unicode

const form_feed: Char = '\u{c}'

fn is_space(c: Char) -> Bool {
  if Int(c) < 0x80 { c is ' ' | '\t' } else { unicode.category(c) is :space_separator }
}

// A cell may be an id or a name that's written out again, so it loses nothing but padding.
pub fn trim(text: Str) -> Str { unicode.trim_where(text, c => is_space(c)) }

// A heading only has to name a column, so it loses form feeds too, as from a page break.
pub fn trim_heading(text: Str) -> Str {
  unicode.trim_where(text, c => is_space(c) or c == form_feed)
}

// A row with nothing to see in it holds no entry, so any white space or zero-width character counts
// as blank here.
pub fn is_blank_row(cells: [Text]) -> Bool { cells.all(cell => cell.is_blank()) }

// The CSV reader only ignores ASCII spaces around a quoted cell, so this turns the others there
// into those. They aren't dropped, since two quotes with a space between them mustn't become one.
pub fn plain_around_quotes(line: Str) -> Text {
  var plain = ""
  for at, part in line.split('"') {
    if at > 0 { plain.push('"') }
    is_quoted = at % 2 == 1
    if is_quoted {
      plain.add(part)
      continue
    }

    (before, rest) = unicode.split_prefix_where(part, c => is_space(c))
    (middle, after) = unicode.split_suffix_where(rest, c => is_space(c))
    if not before.is_empty() { plain.push(' ') }
    plain.add(middle)
    if not after.is_empty() { plain.push(' ') }
  }

  plain
}
