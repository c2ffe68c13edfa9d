// The report's summary, for a family that reads no further.
import ./estimate { Estimate, Outlook }
import ./forecast { Month }
import ./layout { amount, line }
import ./rules { Stake }
import ./stops { longest_stop }
import ./warnings { assumes_loan }
import ./wording { refusal_text, title_of }

// Capital that hovers at the limit can turn help on and off every few months.
const turns_in_summary = 4

pub fn section(found: Estimate) -> Text {
  "SUMMARY\n"
    + of_forecast(found.stakes, found.home_care)
    + of_forecast(found.stakes, found.residential_care)
    + (found.with_move.map(outlook => of_forecast(found.stakes, outlook)) else "")
    + found.stakes.filter_map(stake => share_warning(stake)).join("")
    + "Each month is judged on its first day, so a change may really come during the month before.\n"
}

// Gives his band now, the months in which help starts and stops, any borrowing that it rests on,
// and what becomes of any debt.
pub fn of_forecast(stakes: [Stake], outlook: Outlook) -> Text {
  months = outlook.months
  first = months[0]
  var sentences = turn_sentences(outlook)
  sentences.push(ending_sentence(months[months.size - 1]))
  sentences.append(borrowing_sentences(stakes, months))
  sentences.append(debt_sentences(months))
  line("{title_of(outlook).in_summary}: {first.funding.band.title} in {first.month}.")
    + sentences.map(sentence => line("  {sentence}")).join("")
}

// A turn is a month in which help starts or stops.
fn turn_sentences(outlook: Outlook) -> List<Text> {
  months = outlook.months
  turns = outlook.changes.filter(
    change => months[change.at].funding.is_helped() != months[change.at - 1].funding.is_helped()
  )
  var sentences = List<Text>()
  for turn in turns.first_items(turns_in_summary) {
    row = months[turn.at]
    verb = if row.funding.is_helped() { "starts" } else { "STOPS" }
    sentences.push("Help {verb} in {row.month}.")
  }

  if turns.size > turns_in_summary {
    sentences.push(
      "It starts or stops {(turns.size - turns_in_summary).with_noun("more time", "more times")}."
    )
    sentences.push(longest_stop_sentence(months))
  }

  sentences
}

fn longest_stop_sentence(months: [Month]) -> Text {
  stop = longest_stop(months) else panic("every second turn is a stop")
  reaches_end = stop.start + stop.length == months.size
  duration = if reaches_end { "until the forecast ends" } else { stop.length.with_noun("month") }
  "The longest stop begins in {months[stop.start].month}, and lasts {duration}."
}

fn ending_sentence(last: Month) -> Text {
  help = if last.funding.is_helped() { last.funding.band.title } else { "no help" }
  reason = last.funding.refusal.map(refusal => ", as {refusal_text(refusal)}") else ""
  "When the forecast ends in {last.month}, he gets {help}{reason}."
}

fn borrowing_sentences(stakes: [Stake], months: [Month]) -> List<Text> {
  var sentences = List<Text>()
  for at, stake in stakes {
    first = months.first_where(row => row.funding.is_helped() and assumes_loan(row, at, stake))
      else continue
    warning = "From {first.month}, his help assumes that he borrowed against {stake.asset.name}."
    sentences.push("{warning} If it was sold, help may come later or be less.")
  }

  sentences
}

fn debt_sentences(months: [Month]) -> List<Text> {
  behind = months.first_where(row => row.shortfall > 0) else return []
  worst = months.max_by(row => row.owed) else panic("there's a month with a shortfall")
  last = months[months.size - 1]
  outcome = if last.owed > 0 {
    "When the forecast ends, he still owes {amount(last.owed)}."
  } else {
    repaid = months.last_where(row => row.wealth.debt > 0) else panic("he owed, and no longer does")
    "He has paid it all by the end of {repaid.month}."
  }

  [
    "He falls behind in {behind.month}, and owes as much as {amount(worst.owed)} (in {worst.month}).",
    outcome,
  ]
}

// Returns none unless the papers for the asset's ownership would change his share of it.
fn share_warning(stake: Stake) -> Text? {
  presumed = stake.shares.his
  documented = stake.documented_share()
  if documented == presumed { return none }

  effect = if documented > presumed {
    "help may come later or be less"
  } else {
    "help may come sooner, and the rest isn't his to spend"
  }

  now = "His share of {stake.asset.name} is taken as {amount(presumed)} until documented."
  line("{now} With papers it's {amount(documented)}, so {effect}.")
}
