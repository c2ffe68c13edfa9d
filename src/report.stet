// Writes an estimate for the family to read.
import ./documents { Fact }
import ./estimate { Estimate }
import ./family { Family }
import ./forecast_report
import ./gifts { ReviewedGift }
import ./layout { amount, left, line, right, tabulate }
import ./rules { Rules, Stake }
import ./shortlist { GiftCount }
import ./summary

// `found` has to be the estimate for these rules and this family.
pub fn text(
  rules: Rules,
  family: Family,
  found: Estimate,
  is_monthly: Bool = false,
  latest_gifts: GiftCount? = none,
) -> Text {
  var sections: List<Text> = [
    line("Care funding estimate for {family.parent}") + line("Rules: {rules.name}"),
    summary.section(found),
    assets_section(found.stakes),
    gifts_section(rules, family, found.gifts, latest_gifts),
    forecast_report.section(family, found.stakes, found.home_care, is_monthly),
    forecast_report.section(family, found.stakes, found.residential_care, is_monthly),
  ]
  if found.with_move is some(outlook) {
    sections.push(forecast_report.section(family, found.stakes, outlook, is_monthly))
  }

  sections.push(documents_section(family, found))
  sections.join("\n")
}

fn assets_section(stakes: [Stake]) -> Text {
  rows: List<List<Text>> = stakes.map(stake => [
    stake.asset.name,
    amount(stake.asset.value),
    amount(stake.shares.his),
    co_owners(stake),
  ])
  "ASSETS\n"
    + tabulate([left("Asset"), right("Value"), right("His share"), left("Other shares")], rows)
}

fn co_owners(stake: Stake) -> Text {
  joint = stake.owners else return "none"
  var shares = List<Text>()
  for at, owner in joint.co_owners {
    shares.push("{owner.name} {amount(stake.shares.co_owners[at])}")
  }

  note = if stake.owners == stake.asset.joint { "" } else { " (taken as equal until documented)" }
  shares.join(", ") + note
}

fn gifts_section(rules: Rules, family: Family, gifts: [ReviewedGift], latest: GiftCount?) -> Text {
  heading = "GIFTS (reviewed for {rules.gifts.review_months} months before {family.first_month})\n"
  count = latest else return heading + gifts_table(gifts)
  chosen = shortlist.of(gifts, count)
  heading + gifts_table(chosen.listed) + earlier_gifts(chosen.left_out)
}

fn gifts_table(gifts: [ReviewedGift]) -> Text {
  rows: List<List<Text>> =
    gifts.map(each => ["{each.gift.date}", each.gift.to, amount(each.gift.value), treatment(each)])
  tabulate([left("Date"), left("To"), right("Value"), left("Treatment")], rows)
}

fn earlier_gifts(left_out: [ReviewedGift]) -> Text {
  if left_out.is_empty() { return "" }

  // The estimate has refused gifts that are too large to add up.
  total = left_out.sum(each => each.gift.value)
  line("And {left_out.size.with_noun("earlier gift")}, worth {amount(total)} in all.")
}

fn treatment(reviewed: ReviewedGift) -> Text {
  match reviewed.treatment {
    :counted if reviewed.leaves_review is some(month) => "counted, and drops out in {month}"
    :counted => "counted"
    :small => "in the review period, but too small to count"
    :excused_recipient => "in the review period, but the rules excuse gifts to this relation"
    :before_review_period => "before the review period"
  }
}

fn documents_section(family: Family, found: Estimate) -> Text {
  lines = found.undocumented.map(fact => line("- {fact_text(family, found, fact)}"))
  "FACTS THAT NEED DOCUMENTS\n" + if lines.is_empty() { "None.\n" } else { lines.join("") }
}

fn fact_text(family: Family, found: Estimate, fact: Fact) -> Text {
  stakes = found.stakes
  people = family.household
  match fact {
    :asset_value(at) => "What {stakes[at].asset.name} is worth (a statement or a valuation)"
    :ownership(at) => "Who owns how much of {stakes[at].asset.name} (deeds, or who paid in what)"
    :acquired_date(at) => "When he acquired {stakes[at].asset.name} (a letter or a statement)"
    :gift(at) => gift_request(found.gifts[at])
    :income(at) => "His income from {family.income[at].name} (an award letter or a payslip)"
    :residence(at) => "That {people[at].name} lives in his home, and how they're related"
    :age(at) => "When {people[at].name} was born (a birth certificate or a passport)"
    :disability(at) => "That {people[at].name} is disabled (a medical or benefit letter)"
    :caring(at) => "That {people[at].name} cares for him (a carer's assessment)"
    :fees(setting) => "The fees for {setting.title} (a quote or an invoice)"
    :care_start(setting) => "When {setting.title} started (the contract)"
  }
}

fn gift_request(reviewed: ReviewedGift) -> Text {
  var papers = "a record of the transfer"
  if reviewed.treatment is :excused_recipient { papers.add(", and proof of how they're related") }
  "The gift to {reviewed.gift.to} on {reviewed.gift.date} ({papers})"
}
