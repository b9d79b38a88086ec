// Small helpers for writing English in a terminal.
import unicode
import unicode/wrapping

const line_width = 78

// Wraps the text into lines, each of which starts with `indent` and ends with a newline.
pub fn paragraph(text: Str, indent: Str = "") -> Text {
  rows = wrapping.at_spaces(text, F64(line_width - indent.size), word => F64(word.char_count()))
  rows.map(row => "{indent}{row}\n").join("")
}

// An indented paragraph whose later lines are indented further.
pub fn item(text: Str) -> Text { "{paragraph(text, "    ").trim_prefix("  ")}" }

pub fn heading(title: Str) -> Text { "\n{"=== {title} ".pad_end(line_width, '=')}\n" }

// `alignments` has an `l` or an `r` for each column.
pub fn columns(rows: [List<Text>], alignments: Str) -> Text {
  sides = alignments.bytes.map(side => if side == 'r' { unicode.Align.right } else { :left })
  unicode.format_table(rows, sides).lines().map(line => "  {line}\n").join("")
}

// Joins items as in "a, b and c".
pub fn listed(items: [Text]) -> Text {
  last = items.last() else return ""
  if items.size == 1 { last } else { "{items[..items.size - 1].join(", ")} and {last}" }
}

pub fn people(count: Int) -> Text { count.with_noun("person", "people") }
pub fn crowns(count: Int) -> Text { count.with_noun("crown") }

test listed {
  ["a"]           => "a"
  ["a", "b"]      => "a and b"
  ["a", "b", "c"] => "a, b and c"
}

expect columns([["a", "1"], ["bb", "22"]], "lr") == "  a    1\n  bb  22\n"
expect paragraph("word ".repeat(16), "  ") == "  {"word ".repeat(14)}word\n  word\n"
