// Says that nothing differs from the home care forecast until he moves, and shows that this follows
// from the promises that each forecast keeps by itself. None of this is built.
import time { Date, YearMonth }
import ./estimate { Outlook }
import ./forecast { Month, Scenario }
import ./promises { Terms }
import ./rules { Stake }
import ./standing { is_exempt }
import ./wealth { Holding, Wealth }

// The grounds themselves differ, since home care's end at the move.
spec fn are_exempt_alike(a: [Holding], b: [Holding], day: Date) -> Bool {
  a.size == b.size and every at, holding in a {
    is_exempt(holding.grounds, day) == is_exempt(b[at].grounds, day)
  }
}

spec fn have_same_balances(a: [Holding], b: [Holding]) -> Bool {
  a.size == b.size and every at, holding in a { holding.balance == b[at].balance }
}

spec fn is_same_money(a: Wealth, b: Wealth) -> Bool {
  a.saved_income == b.saved_income
    and a.debt == b.debt
    and have_same_balances(a.holdings, b.holdings)
}

spec fn is_same_month(a: Month, b: Month) -> Bool {
  a.month == b.month
    and is_same_money(a.wealth, b.wealth)
    and are_exempt_alike(a.wealth.holdings, b.wealth.holdings, a.month.first_day())
    and a.counted_assets == b.counted_assets
    and a.counted_gifts == b.counted_gifts
    and a.funding == b.funding
    and a.shortfall == b.shortfall
    and a.owed == b.owed
}

// What he has and owes after the month at that position.
spec fn left_after(outlook: Outlook, at: Int) -> Wealth {
  outlook.months.get(at + 1)?.wealth else outlook.closing
}

// Says that each month before the move is the same in both, and leaves him with the same money.
pub spec fn agree_before(date: Date, moving: Outlook, staying: Outlook) -> Bool {
  moving.months.size == staying.months.size and every at, row in moving.months {
    if row.month.first_day() < date {
      is_same_month(row, staying.months[at])
        and is_same_money(left_after(moving, at), left_after(staying, at))
    }
  }
}

proof fn same_sums(a: [Holding], b: [Holding], day: Date) {
  require have_same_balances(a, b), are_exempt_alike(a, b, day)

  claim a.sum(holding => holding.balance.units) == b.sum(holding => holding.balance.units)
  claim a.sum(holding => if is_exempt(holding.grounds, day) { holding.balance.units } else { 0 })
    == b.sum(holding => if is_exempt(holding.grounds, day) { holding.balance.units } else { 0 })

  if a.size > 0 { same_sums(a[..a.size - 1], b[..b.size - 1], day) }
}

proof fn less_in_all(a: [Holding], b: [Holding]) {
  require a.size == b.size, every at, holding in a { holding.balance <= b[at].balance }

  claim a.sum(holding => holding.balance.units) <= b.sum(holding => holding.balance.units)
  claim have_same_balances(a, b)
    == (a.sum(holding => holding.balance.units) == b.sum(holding => holding.balance.units))

  if a.size > 0 { less_in_all(a[..a.size - 1], b[..b.size - 1]) }
}

// Both spend in the same order, so one has no more of anything than the other. They also have the
// same net worth, so neither has less.
proof fn same_start_same_month(
  scenario: Scenario,
  a: Month,
  after_a: Wealth,
  b: Month,
  after_b: Wealth,
) {
  require a.month == b.month, is_same_money(a.wealth, b.wealth)
  require are_exempt_alike(a.wealth.holdings, b.wealth.holdings, a.month.first_day())
  require scenario.is_assessed(a), scenario.leaves(a, after_a)
  require scenario.is_assessed(b), scenario.leaves(b, after_b)

  claim is_same_month(a, b) and is_same_money(after_a, after_b)

  same_sums(a.wealth.holdings, b.wealth.holdings, a.month.first_day())
  if every at, holding in after_a.holdings { holding.balance <= after_b.holdings[at].balance } {
    less_in_all(after_a.holdings, after_b.holdings)
  } else {
    less_in_all(after_b.holdings, after_a.holdings)
  }
}

proof fn agree_at(
  terms: Terms,
  date: Date,
  moving: Outlook,
  staying: Outlook,
  stakes: [Stake],
  last_month: YearMonth,
  at: Int,
) {
  require terms.move is none, terms.are_met(staying, stakes, last_month)
  require Terms { ..terms, move: date }.are_met(moving, stakes, last_month)
  require 0 <= at < moving.months.size, moving.months[at].month.first_day() < date

  claim at < staying.months.size
    and is_same_month(moving.months[at], staying.months[at])
    and is_same_money(left_after(moving, at), left_after(staying, at))

  if at > 0 {
    agree_at(terms, date, moving, staying, stakes, last_month, at - 1)
  }

  same_start_same_month(
    terms.scenario(staying.months[at]),
    moving.months[at],
    left_after(moving, at),
    staying.months[at],
    left_after(staying, at),
  )
}

pub proof fn nothing_differs_before_the_move(
  terms: Terms,
  date: Date,
  moving: Outlook,
  staying: Outlook,
  stakes: [Stake],
  last_month: YearMonth,
) {
  require terms.move is none, terms.are_met(staying, stakes, last_month)
  require Terms { ..terms, move: date }.are_met(moving, stakes, last_month)

  claim agree_before(date, moving, staying)

  prove every at, row in moving.months {
    if row.month.first_day() < date {
      is_same_month(row, staying.months[at])
        and is_same_money(left_after(moving, at), left_after(staying, at))
    }
  } by {
    agree_at(terms, date, moving, staying, stakes, last_month, at)
  }
}
