// The words that the summary and a forecast's own section share.
import ./bands { Refusal }
import ./estimate { Outlook }

// What the report calls one forecast.
pub data Title { in_summary: Text, heading: Text }

pub fn title_of(outlook: Outlook) -> Title {
  if outlook.move is some(date) {
    words = "With the move on {date}"
    Title { in_summary: words, heading: words.upper_ascii() }
  } else {
    words = outlook.setting.title
    Title { in_summary: "In {words}", heading: words.upper_ascii() }
  }
}

pub table refusal_text(refusal: Refusal) -> Str {
  :capital_over_limit       => "his capital is over the limit"
  :income_over_limit        => "his income is over the limit"
  :contribution_covers_fees => "his own contribution covers the fees"
}
