// The pieces that a report is made of. Names come from files, so `line` and `tabulate` replace
// anything in them that could forge a line or drive the terminal.
import printf
import unicode { Align }
import ./money { Money }

pub fn line(words: Str) -> Text { "{printf.replace_control_chars(words)}\n" }

pub fn amount(value: Money) -> Text { value.text().with_commas() }

pub data Column { heading: Text, alignment: Align }

pub fn left(heading: Str) -> Column { Column { heading, alignment: :left } }

pub fn right(heading: Str) -> Column { Column { heading, alignment: :right } }

pub fn tabulate(columns: [Column], rows: List<List<Text>>) -> Text {
  if rows.is_empty() { return "None.\n" }

  headings = columns.map(column => column.heading)
  unicode.format_table([headings] + rows, columns.map(column => column.alignment))
}
