// Cuts a printed report into its sections, for any test that reads one. It uses none of the
// report's own helpers, and fails if a section is missing, out of order or left over.
import ./examples { estimate_for, example_rules, usual_end }
import ./family { Family }
import ./report
import ./rules { Rules }
import ./shortlist { GiftCount }

// Each list has the lines under a heading, as they're printed. No line that can vary is left out,
// so two reports can be compared by their Sections.
pub data Sections {
  title: List<Text>,
  summary: List<Text>,
  summary_footnote: Text,
  assets: List<Text>,
  gifts_heading: Text,
  gifts: List<Text>,
  home_care: ForecastSection,
  residential_care: ForecastSection,
  with_move: ForecastSection?,
  documents: List<Text>,
}

pub data ForecastSection {
  heading: Text,
  summary: List<Text>,  // this forecast's lines of the summary, without their indentation
  standings: List<Text>,
  changes: List<Text>,  // the table, and then its warnings
  monthly: List<Text>,  // empty without --monthly
}

// Prints the family's report, and cuts it up.
pub fn sections_for(
  family: Family,
  rules: Rules = example_rules(),
  through: Str = usual_end,
  latest_gifts: GiftCount? = none,
) -> Sections {
  found = estimate_for(family, rules, through)
  cut_report(report.text(rules, family, found, latest_gifts: latest_gifts))
}

pub fn cut_report(text: Str, is_monthly: Bool = false) -> Sections {
  paragraphs = text.split_text("\n\n").map(paragraph => paragraph.lines().map(row => "{row}"))
  var reader = Reader { unread: paragraphs, is_monthly }
  title = reader.next()
  var summary = reader.under("SUMMARY")
  summary_footnote = summary.pop() else panic("the summary is empty")
  expect summary_footnote.starts_with("Each month is judged")

  assets = reader.under("ASSETS")
  gifts_heading = reader.next_heading()
  expect gifts_heading.starts_with("GIFTS")
  gifts = reader.under(gifts_heading)

  home_care = reader.forecast("HOME CARE", summary_of("In home care", summary))
  residential_care = reader.forecast("RESIDENTIAL CARE", summary_of("In residential care", summary))
  var with_move: ForecastSection? = none
  if reader.next_heading().strip_prefix("WITH THE MOVE ON ") is some(date) {
    with_move =
      reader.forecast("WITH THE MOVE ON {date}", summary_of("With the move on {date}", summary))
  }

  documents = reader.under("FACTS THAT NEED DOCUMENTS")
  expect reader.unread == []
  Sections {
    title,
    summary,
    summary_footnote,
    assets,
    gifts_heading,
    gifts,
    home_care,
    residential_care,
    with_move,
    documents,
  }
}

// Puts " | " for the space between two columns, and takes off any indentation.
pub fn with_bars(lines: [Text]) -> List<Text> {
  lines.map(
    row => row.split_text("  ").map(cell => "{cell.trim()}").filter(cell => cell != "").join(" | ")
  )
}

// Does the same for a table, and leaves out its line of headings.
pub fn rows_of(lines: [Text]) -> List<Text> { with_bars(lines[1..]) }

fn summary_of(title: Str, summary: [Text]) -> List<Text> {
  start = summary.find_where(row => row.starts_with("{title}: ")) else panic("it has no summary")
  var lines: List<Text> = [summary[start]]
  for row in summary[start + 1..] { lines.push(row.strip_prefix("  ") else break) }
  lines
}

// Goes through the report's paragraphs in order.
data Reader { unread: List<List<Text>>, is_monthly: Bool }

fn Reader.next(edit self) -> List<Text> { @unread.remove(0) }

fn Reader.next_heading(self) -> Text { @unread[0][0] }

fn Reader.under(edit self, heading: Str) -> List<Text> {
  lines = @next()
  expect lines[0] == heading
  lines[1..]
}

fn Reader.forecast(edit self, heading: Str, summary: [Text]) -> ForecastSection {
  standings = @under(heading)
  changes = @next()
  monthly = if @is_monthly { @next() } else { List<Text>() }
  ForecastSection { heading, summary, standings, changes, monthly }
}
