// The report's summary, for a family that reads no further.
import ./estimate { Estimate, Outlook }
import ./forecast { Month }
import ./layout { amount, line }
import ./rules { Stake }
import ./stops { longest_stop }
import ./warnings { assumes_loan }
import ./wording { refusal_text, title_of }

// Capital that hovers at the limit can turn help on and off every few months.
const turns_in_summary = 4

pub fn section(found: Estimate) -> Text {
  "SUMMARY\n"
    + of_forecast(found.stakes, found.home_care)
    + of_forecast(found.stakes, found.residential_care)
    + (found.with_move.map(outlook => of_forecast(found.stakes, outlook)) else "")
    + found.stakes.filter_map(stake => share_warning(stake)).join("")
    + "Each month is judged on its first day, so a change may really come during the month before.\n"
}

// Gives his band now, the months in which help starts and stops, any borrowing that it rests on,
// and what becomes of any debt.
pub fn of_forecast(stakes: [Stake], outlook: Outlook) -> Text {
  first = outlook.months[0]
  last = outlook.months[outlook.months.size - 1]
  title = title_of(outlook).in_summary
  var sentences: List<Text> = ["{title}: {first.funding.band.title} in {first.month}."]

  turns = outlook.changes.filter(change => change.from is :self_funded or change.to is :self_funded)
  for turn in turns.first_items(turns_in_summary) {
    verb = if turn.to is :self_funded { "STOPS" } else { "starts" }
    sentences.push("Help {verb} in {outlook.months[turn.at].month}.")
  }

  if turns.size > turns_in_summary {
    sentences.push(
      "It starts or stops {(turns.size - turns_in_summary).with_noun("more time", "more times")}."
    )
    sentences.push(longest_stop_sentence(outlook.months))
  }

  if last.funding.refusal is some(refusal) {
    sentences.push(
      "When the forecast ends in {last.month}, he gets no help, as {refusal_text(refusal)}."
    )
  } else {
    sentences.push("When the forecast ends in {last.month}, he gets {last.funding.band.title}.")
  }

  sentences.append(borrowing_sentences(stakes, outlook.months))
  sentences.append(debt_sentences(outlook.months))
  line(sentences[0]) + sentences[1..].map(sentence => line("  {sentence}")).join("")
}

fn longest_stop_sentence(months: [Month]) -> Text {
  stop = longest_stop(months) else panic("every second turn is a stop")
  reaches_end = stop.start + stop.length == months.size
  duration = if reaches_end { "until the forecast ends" } else { stop.length.with_noun("month") }
  "The longest stop begins in {months[stop.start].month}, and lasts {duration}."
}

fn borrowing_sentences(stakes: [Stake], months: [Month]) -> List<Text> {
  var sentences = List<Text>()
  for at, stake in stakes {
    first =
      months.first_where(row => row.funding.help > 0 and assumes_loan(row, at, stake)) else continue
    warning = "From {first.month}, his help assumes that he borrowed against {stake.asset.name}."
    sentences.push("{warning} If it was sold, help may come later or be less.")
  }

  sentences
}

fn debt_sentences(months: [Month]) -> List<Text> {
  behind = months.first_where(row => row.shortfall > 0) else return []
  worst = months.max_by(row => row.owed) else panic("there's a month with a shortfall")
  last = months[months.size - 1]
  outcome = if last.owed > 0 {
    "When the forecast ends, he still owes {amount(last.owed)}."
  } else {
    repaid = months.last_where(row => row.wealth.debt > 0) else panic("he owed, and no longer does")
    "He has paid it all by the end of {repaid.month}."
  }

  [
    "He falls behind in {behind.month}, and owes as much as {amount(worst.owed)} (in {worst.month}).",
    outcome,
  ]
}

// Returns none unless the papers for the asset's ownership would change his share of it.
fn share_warning(stake: Stake) -> Text? {
  stated = try stake.asset.joint
  presumed = stake.shares.his
  documented = stated.divide(stake.asset.value).his
  if documented == presumed { return none }

  effect = if documented > presumed {
    "help may come later or be less"
  } else {
    "help may come sooner, and the rest isn't his to spend"
  }

  now = "His share of {stake.asset.name} is taken as {amount(presumed)} until documented."
  line("{now} With papers it's {amount(documented)}, so {effect}.")
}
