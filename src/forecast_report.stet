// One forecast's own section of the report: each asset's status, and the tables of months.
import ./changes { Cause }
import ./estimate { Outlook }
import ./family { Family }
import ./forecast { Month }
import ./layout { Column, amount, left, right, tabulate }
import ./rules { Stake }
import ./standing { Ground, Standing }
import ./warnings
import ./wording { refusal_text, title_of }

pub fn section(family: Family, stakes: [Stake], outlook: Outlook, is_monthly: Bool) -> Text {
  var parts: List<Text> = [
    standings_table(family, stakes, outlook),
    changes_table(family, stakes, outlook)
      + warnings.sales_and_loans(stakes, outlook)
      + warnings.shortfalls(outlook.months),
  ]
  if is_monthly { parts.push(monthly_table(outlook)) }
  "{title_of(outlook).heading}\n" + parts.join("\n")
}

fn standings_table(family: Family, stakes: [Stake], outlook: Outlook) -> Text {
  var rows = List<List<Text>>()
  for at, holding in outlook.months[0].wealth.holdings {
    live = holding.grounds.filter(ground => ground.is_live(family.first_month.first_day()))
    reasons = live.map(ground => ground_text(family, ground))
    rows.push(
      [stakes[at].asset.name, standing_text(outlook.standings[at])] + reasons.first_items(1)
    )
    for more in 1..reasons.size { rows.push(["", "", reasons[more]]) }
  }

  tabulate([left("Asset"), left("Status"), left("Exemptions")], rows)
}

fn standing_text(standing: Standing) -> Text {
  match standing {
    :counted => "counted"
    :exempt => "exempt"
    :temporarily_exempt(day) => "temporarily exempt, counts from {day}"
  }
}

fn ground_text(family: Family, ground: Ground) -> Text {
  var words = ground.rule
  if ground.resident is some(at) { words.add(" ({family.household[at].name})") }
  if ground.from is some(day) and day > family.first_month.first_day() {
    words.add(", starts {day}")
  }

  if ground.until is some(day) { words.add(", ends {day}") }
  words
}

// Lists the first month and each change of setting, of band, or of the reason that he gets no help.
fn changes_table(family: Family, stakes: [Stake], outlook: Outlook) -> Text {
  var causes = Map.of(outlook.changes, change => (change.at, change.causes))
  if outlook.arrival is some(arrival) { causes[arrival.at] = arrival.causes }
  var rows = List<List<Text>>()
  for at, row in outlook.months {
    refusal = row.funding.refusal
    if at > 0 and not causes.has(at) and refusal == outlook.months[at - 1].funding.refusal {
      continue
    }

    var why = (causes.get(at) else []).map(cause => cause_text(family, stakes, cause))
    if outlook.move is some(date) and outlook.arrival?.at == at {
      why.insert(0, "he moves to residential care on {date}")
    }

    if refusal is some(reason) { why.push(refusal_text(reason)) }
    rows.push(figures(row) + [why.join("; ")])
  }

  tabulate(figure_columns + [left("Why")], rows)
}

fn monthly_table(outlook: Outlook) -> Text {
  rows = outlook.months.map(row => figures(row) + [amount(row.shortfall), amount(row.owed)])
  tabulate(figure_columns + [right("Shortfall"), right("Owed")], rows)
}

// Each table of months begins with these columns, which `figures` fills.
const figure_columns: List<Column> = [
  left("Month"),
  left("Band"),
  right("Counted assets"),
  right("Counted gifts"),
  right("He pays"),
  right("Help"),
]

fn figures(row: Month) -> List<Text> {
  amounts = [row.counted_assets, row.counted_gifts, row.funding.he_pays, row.funding.help]
  labels: List<Text> = ["{row.month}", row.funding.band.title]
  labels + amounts.map(value => amount(value))
}

fn cause_text(family: Family, stakes: [Stake], cause: Cause) -> Text {
  match cause {
    :exemption_ended(at, day) => "{stakes[at].asset.name} counts from {day}"
    :income_saved => "he has saved income"
    :exemption_began(at) => "{stakes[at].asset.name} has become exempt"
    :gift_left_review(at) => "the gift to {family.gifts[at].to} has left the review period"
    :assets_spent => "his assets have run down"
  }
}
