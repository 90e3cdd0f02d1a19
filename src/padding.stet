// The spaces that are ignored around a cell or a name: tabs, and Unicode's space separators.
import unicode

pub fn is_space(c: Char) -> Bool {
  if Int(c) < 0x80 { c is ' ' | '\t' } else { unicode.category(c) is :space_separator }
}

pub fn trim(text: Str) -> Str { unicode.trim_where(text, c => is_space(c)) }

// The CSV reader only ignores ASCII spaces around a quoted cell, so this turns the others there
// into those. They aren't dropped, since two quotes with a space between them mustn't become one.
pub fn plain_around_quotes(line: Str) -> Text {
  var plain = ""
  for at, part in line.split('"') {
    if at > 0 { plain.push('"') }
    is_quoted = at % 2 == 1
    if is_quoted {
      plain.add(part)
      continue
    }

    (before, rest) = unicode.split_prefix_where(part, c => is_space(c))
    (middle, after) = unicode.split_suffix_where(rest, c => is_space(c))
    if not before.is_empty() { plain.push(' ') }
    plain.add(middle)
    if not after.is_empty() { plain.push(' ') }
  }

  plain
}
