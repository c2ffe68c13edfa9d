// The warnings of trouble in paying, which go under a forecast's table.
import ./estimate { Outlook }
import ./forecast { Month }
import ./layout { amount, line }
import ./rules { Stake }
import ./standing { is_exempt }

// Says when he'd have to sell or borrow against each asset, and when its exemption first rests on
// his having borrowed.
pub fn sales_and_loans(stakes: [Stake], outlook: Outlook) -> Text {
  var warnings = ""
  for at, stake in stakes {
    if stake.asset.kind.liquidity is :at_hand { continue }
    if outlook.closing.holdings[at].balance == stake.shares.his { continue }

    // The sale comes in the last month that starts with his whole share.
    row = outlook.months.last_where(each => each.wealth.holdings[at].balance == stake.shares.his)
      else panic("the first month starts with his whole share")
    warnings.add(line("From {row.month}, he'd have to sell or borrow against {stake.asset.name}."))
    if outlook.months.first_where(each => assumes_loan(each, at, stake)) is some(again) {
      warning = "From {again.month}, {stake.asset.name} is exempt only if he borrowed against it."
      warnings.add(line("{warning} If it was sold, what's left still counts."))
    }
  }

  warnings
}

// Says whether the month begins with the asset exempt only if he borrowed against it: he has drawn
// on it, and some is left. The entries can't tell whether he sold or borrowed, and the forecast
// assumes that he borrowed. `at` is the stake's position.
pub fn assumes_loan(row: Month, at: Size, stake: Stake) -> Bool {
  if stake.asset.kind.liquidity is :at_hand { return false }

  holding = row.wealth.holdings[at]
  0 < holding.balance < stake.shares.his and is_exempt(holding.grounds, row.month.first_day())
}

pub fn shortfalls(months: [Month]) -> Text {
  first = months.first_where(row => row.shortfall > 0) else return ""
  count = months.count(row => row.shortfall > 0).with_noun("month", "months")
  line(
    "In {count}, his income and counted assets don't cover his costs. The first is {first.month}, by {amount(first.shortfall)}."
  )
}
