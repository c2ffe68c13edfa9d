// The parts of the report that describe one forecast.
import unicode { Align }
import ./bands { Refusal }
import ./changes { Cause }
import ./estimate { Outlook }
import ./family { Family }
import ./forecast { Month }
import ./layout { amount, columns, line }
import ./rules { Stake }
import ./stops { longest_stop }
import ./warnings { assumes_loan }

// Capital that hovers at the limit can turn help on and off every few months.
const turns_in_summary = 4

// Gives his band now, the months in which help starts and stops, any borrowing that it rests on,
// and what becomes of any debt.
pub fn summary(stakes: [Stake], outlook: Outlook) -> Text {
  first = outlook.months[0]
  last = outlook.months[outlook.months.size - 1]
  title = outlook.move.map(date => "With the move on {date}") else "In {outlook.setting.title}"
  var sentences: List<Text> = ["{title}: {first.funding.band.title} in {first.month}."]

  turns = outlook.changes.filter(change => change.from is :self_funded or change.to is :self_funded)
  for turn in turns.first_items(turns_in_summary) {
    verb = if turn.to is :self_funded { "STOPS" } else { "starts" }
    sentences.push("Help {verb} in {outlook.months[turn.at].month}.")
  }

  if turns.size > turns_in_summary {
    sentences.push(
      "It starts or stops {(turns.size - turns_in_summary).with_noun("more time", "more times")}."
    )
    sentences.push(longest_stop_sentence(outlook.months))
  }

  if last.funding.refusal is some(refusal) {
    sentences.push(
      "When the forecast ends in {last.month}, he gets no help, as {refusal_text(refusal)}."
    )
  } else {
    sentences.push("When the forecast ends in {last.month}, he gets {last.funding.band.title}.")
  }

  sentences.append(borrowing_sentences(stakes, outlook.months))
  sentences.append(debt_sentences(outlook.months))
  line(sentences[0]) + sentences[1..].map(sentence => line("  {sentence}")).join("")
}

fn longest_stop_sentence(months: [Month]) -> Text {
  stop = longest_stop(months) else panic("every second turn is a stop")
  reaches_end = stop.start + stop.length == months.size
  duration = if reaches_end { "until the forecast ends" } else { stop.length.with_noun("month") }
  "The longest stop begins in {months[stop.start].month}, and lasts {duration}."
}

fn borrowing_sentences(stakes: [Stake], months: [Month]) -> List<Text> {
  var sentences = List<Text>()
  for at, stake in stakes {
    first =
      months.first_where(row => row.funding.help > 0 and assumes_loan(row, at, stake)) else continue
    warning = "From {first.month}, his help assumes that he borrowed against {stake.asset.name}."
    sentences.push("{warning} If it was sold, help may come later or be less.")
  }

  sentences
}

fn debt_sentences(months: [Month]) -> List<Text> {
  behind = months.first_where(row => row.shortfall > 0) else return []
  worst = months.max_by(row => row.owed) else panic("there's a month with a shortfall")
  last = months[months.size - 1]
  outcome = if last.owed > 0 {
    "When the forecast ends, he still owes {amount(last.owed)}."
  } else {
    repaid = months.last_where(row => row.wealth.debt > 0) else panic("he owed, and no longer does")
    "He has paid it all by the end of {repaid.month}."
  }

  [
    "He falls behind in {behind.month}, and owes as much as {amount(worst.owed)} (in {worst.month}).",
    outcome,
  ]
}

table refusal_text(refusal: Refusal) -> Str {
  :capital_over_limit       => "his capital is over the limit"
  :income_over_limit        => "his income is over the limit"
  :contribution_covers_fees => "his own contribution covers the fees"
}

// Lists the first month and each change of setting, of band, or of the reason that he gets no help,
// and then warns of trouble in paying.
pub fn details(family: Family, stakes: [Stake], outlook: Outlook) -> Text {
  var causes = Map.of(outlook.changes, change => (change.at, change.causes))
  if outlook.arrival is some(arrival) { causes[arrival.at] = arrival.causes }
  var rows = List<List<Text>>()
  for at, row in outlook.months {
    refusal = row.funding.refusal
    if at > 0 and not causes.has(at) and refusal == outlook.months[at - 1].funding.refusal {
      continue
    }

    var why = (causes.get(at) else []).map(cause => cause_text(family, stakes, cause))
    if outlook.move is some(date) and outlook.arrival?.at == at {
      why.insert(0, "he moves to residential care on {date}")
    }

    if refusal is some(reason) { why.push(refusal_text(reason)) }
    rows.push(figures(row) + [why.join("; ")])
  }

  month_table(rows, ["Why"], :left)
    + warnings.sales_and_loans(stakes, outlook)
    + warnings.shortfalls(outlook.months)
}

pub fn every_month(outlook: Outlook) -> Text {
  rows = outlook.months.map(row => figures(row) + [amount(row.shortfall), amount(row.owed)])
  month_table(rows, ["Shortfall", "Owed"], :right)
}

fn month_table(rows: List<List<Text>>, last_headings: List<Text>, last_alignment: Align) -> Text {
  headings: List<Text> = ["Month", "Band", "Counted assets", "Counted gifts", "He pays", "Help"]
  alignments: List<Align> = [:left, :left, :right, :right, :right, :right]
  columns(headings + last_headings, rows, alignments + last_headings.map(_ => last_alignment))
}

fn figures(row: Month) -> List<Text> {
  amounts = [row.counted_assets, row.counted_gifts, row.funding.he_pays, row.funding.help]
  labels: List<Text> = ["{row.month}", row.funding.band.title]
  labels + amounts.map(value => amount(value))
}

fn cause_text(family: Family, stakes: [Stake], cause: Cause) -> Text {
  match cause {
    :exemption_ended(at, day) => "{stakes[at].asset.name} counts from {day}"
    :income_saved => "he has saved income"
    :exemption_began(at) => "{stakes[at].asset.name} has become exempt"
    :gift_left_review(at) => "the gift to {family.gifts[at].to} has left the review period"
    :assets_spent => "his assets have run down"
  }
}
