// Lays text out as lines that fit an 80-column terminal.
import unicode
import unicode/wrapping

const page_width = 79

pub fn gap() -> List<Text> { [""] }

pub fn fits(lines: [Text]) -> Bool { lines.all(line => line.char_count() <= page_width) }

pub fn wrapped(text: Str, width: Int = page_width) -> List<Text> {
  wrapping.at_spaces(text, F64(width), word => F64(word.char_count()))
}

pub fn bullet(text: Str) -> List<Text> {
  var lines = List<Text>()
  for index, line in wrapped(text, page_width - 2) {
    lines.push("{if index == 0 { "-" } else { " " }} {line}")
  }

  lines
}

pub fn columns(rows: [List<Text>], alignments: [unicode.Align] = []) -> List<Text> {
  unicode.format_table(rows, alignments).lines().map(line => "  {line}")
}
