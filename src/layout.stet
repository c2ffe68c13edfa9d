// The pieces that a report is made of. Names come from files, so `line` and `columns` replace
// anything in them that could forge a line or drive the terminal.
import printf
import unicode { Align }
import ./money { Money }

pub fn line(words: Str) -> Text { "{printf.replace_control_chars(words)}\n" }

pub fn amount(value: Money) -> Text { value.text().with_commas() }

pub fn columns(headings: List<Text>, rows: List<List<Text>>, alignments: [Align]) -> Text {
  if rows.is_empty() { "None.\n" } else { unicode.format_table([headings] + rows, alignments) }
}
