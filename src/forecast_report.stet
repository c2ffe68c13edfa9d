// One forecast's own section of the report: each asset's status, and the tables of months.
import unicode { Align }
import ./changes { Cause }
import ./estimate { Outlook }
import ./family { Family }
import ./forecast { Month }
import ./layout { amount, columns, line }
import ./rules { Stake }
import ./standing { Ground, Standing }
import ./warnings
import ./wording { refusal_text, title_of }

pub fn section(family: Family, stakes: [Stake], outlook: Outlook, is_monthly: Bool) -> Text {
  var parts: List<Text> = [
    standings_table(family, stakes, outlook),
    changes_table(family, stakes, outlook)
      + warnings.sales_and_loans(stakes, outlook)
      + warnings.shortfalls(outlook.months),
  ]
  if is_monthly { parts.push(monthly_table(outlook)) }
  "{title_of(outlook).heading}\n" + parts.join("\n")
}

fn standings_table(family: Family, stakes: [Stake], outlook: Outlook) -> Text {
  var rows = List<List<Text>>()
  for at, holding in outlook.months[0].wealth.holdings {
    live = holding.grounds.filter(ground => ground.is_live(family.first_month.first_day()))
    reasons = live.map(ground => ground_text(family, ground))
    rows.push(
      [stakes[at].asset.name, standing_text(outlook.standings[at])] + reasons.first_items(1)
    )
    for more in 1..reasons.size { rows.push(["", "", reasons[more]]) }
  }

  columns(["Asset", "Status", "Exemptions"], rows, [])
}

fn standing_text(standing: Standing) -> Text {
  match standing {
    :counted => "counted"
    :exempt => "exempt"
    :temporarily_exempt(day) => "temporarily exempt, counts from {day}"
  }
}

fn ground_text(family: Family, ground: Ground) -> Text {
  var words = ground.rule
  if ground.resident is some(at) { words.add(" ({family.household[at].name})") }
  if ground.from is some(day) and day > family.first_month.first_day() {
    words.add(", starts {day}")
  }

  if ground.until is some(day) { words.add(", ends {day}") }
  words
}

// Lists the first month and each change of setting, of band, or of the reason that he gets no help.
fn changes_table(family: Family, stakes: [Stake], outlook: Outlook) -> Text {
  var causes = Map.of(outlook.changes, change => (change.at, change.causes))
  if outlook.arrival is some(arrival) { causes[arrival.at] = arrival.causes }
  var rows = List<List<Text>>()
  for at, row in outlook.months {
    refusal = row.funding.refusal
    if at > 0 and not causes.has(at) and refusal == outlook.months[at - 1].funding.refusal {
      continue
    }

    var why = (causes.get(at) else []).map(cause => cause_text(family, stakes, cause))
    if outlook.move is some(date) and outlook.arrival?.at == at {
      why.insert(0, "he moves to residential care on {date}")
    }

    if refusal is some(reason) { why.push(refusal_text(reason)) }
    rows.push(figures(row) + [why.join("; ")])
  }

  month_table(rows, ["Why"], :left)
}

fn monthly_table(outlook: Outlook) -> Text {
  rows = outlook.months.map(row => figures(row) + [amount(row.shortfall), amount(row.owed)])
  month_table(rows, ["Shortfall", "Owed"], :right)
}

fn month_table(rows: List<List<Text>>, last_headings: List<Text>, last_alignment: Align) -> Text {
  headings: List<Text> = ["Month", "Band", "Counted assets", "Counted gifts", "He pays", "Help"]
  alignments: List<Align> = [:left, :left, :right, :right, :right, :right]
  columns(headings + last_headings, rows, alignments + last_headings.map(_ => last_alignment))
}

fn figures(row: Month) -> List<Text> {
  amounts = [row.counted_assets, row.counted_gifts, row.funding.he_pays, row.funding.help]
  labels: List<Text> = ["{row.month}", row.funding.band.title]
  labels + amounts.map(value => amount(value))
}

fn cause_text(family: Family, stakes: [Stake], cause: Cause) -> Text {
  match cause {
    :exemption_ended(at, day) => "{stakes[at].asset.name} counts from {day}"
    :income_saved => "he has saved income"
    :exemption_began(at) => "{stakes[at].asset.name} has become exempt"
    :gift_left_review(at) => "the gift to {family.gifts[at].to} has left the review period"
    :assets_spent => "his assets have run down"
  }
}
