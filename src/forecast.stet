// Runs the means test on the first day of each month, and pays that month's costs.
import time { Date, YearMonth }
import ./bands { Funding, MeansTest, income_cents }
import ./family { Care, Gift, Income }
import ./gifts { GiftRules, counts }
import ./money { Amount }
import ./standing { is_exempt }
import ./wealth { Wealth, has_same_grounds, spares_exempt, spends_in_order }

// All that stays the same from month to month in one setting.
pub data Scenario {
  means_test: MeansTest,
  gift_rules: GiftRules,
  gifts: List<Gift>,
  income: List<Income>,
  care: Care,
}

pub data Move { date: Date, to: Scenario }

// The scenario that he starts in, and any that he moves to.
pub data Course { start: Scenario, move: Move? = none }

// A month belongs, whole, to the setting that he's in on its first day.
pub fn has_moved_by(month: YearMonth, move_date: Date) -> Bool { move_date <= month.first_day() }

pub fn Course.in_month(self, month: YearMonth) -> read Scenario {
  if @move is some(move) and has_moved_by(month, move.date) { move.to } else { @start }
}

pub data Month {
  month: YearMonth,
  wealth: Wealth,  // on the first day
  counted_assets: Amount,
  counted_gifts: Amount,
  funding: Funding,
  shortfall: Amount,  // the month's own costs that his income and counted assets don't cover
  owed: Amount,       // the debt at the month's end
}

pub fn Month.counted_capital(self) -> Amount { @counted_assets + @counted_gifts }

fn Scenario.total_income(self) -> Amount { @income.sum(source => source.monthly) }

// Says that the month was judged by the exemptions and the review period of its own first day.
pub spec fn Scenario.is_assessed(self, row: Month) -> Bool {
  assets = row.wealth.total() - row.wealth.exempt_total(row.month.first_day())
  given =
    @gifts.sum(gift => if counts(@gift_rules, gift, row.month) { gift.value.units } else { 0 })
  income = income_cents(@means_test, @income)
  row.counted_assets.units == assets
    and row.counted_gifts.units == given
    and row.funding.follows(@means_test, assets + given, income, @care.monthly_fees.units)
}

// Says that `next` is what he has and owes after the month's income and all of its costs.
pub spec fn Scenario.leaves(self, row: Month, next: Wealth) -> Bool {
  income = @income.sum(source => source.monthly.units)
  costs = row.funding.he_pays.units + @care.monthly_living_costs.units
  next.net_worth() == row.wealth.net_worth() + income - costs
    and spares_exempt(row.wealth, next, row.month.first_day())
    and spends_in_order(row.wealth, next, row.month.first_day())
    and (next.debt == 0 or next.is_spent(row.month.first_day()))
    and row.shortfall.units == max(costs - income - row.counted_assets.units, 0)
    and row.shortfall <= next.debt
    and row.owed == next.debt
}

spec fn Course.leaves(self, row: Month, next: Wealth) -> Bool {
  @in_month(row.month).leaves(row, next)
}

// Leaves `wealth` as it is after the last month. The result is empty if `last` is before `first`.
pub fn Course.run(self, edit wealth: Wealth, first: YearMonth, last: YearMonth) -> List<Month> {
  claim result.size == max(first.months_until(last) + 1, 0)
  claim every at, row in result {
    first.months_until(row.month) == at and @in_month(row.month).is_assessed(row)
  }

  claim if result.size > 0 {
    result[0].wealth == old wealth and @leaves(result[result.size - 1], wealth)
  }

  claim every at in 1..result.size { @leaves(result[at - 1], result[at].wealth) }

  // The exemptions that he starts with hold for the whole forecast.
  claim every row in result { has_same_grounds(old wealth, row.wealth) }

  // Whatever went before, he isn't promised help while an asset over the limit has no exemption.
  claim every row in result {
    every holding in row.wealth.holdings {
      if holding.balance > @in_month(row.month).means_test.upper_limit
          and not is_exempt(holding.grounds, row.month.first_day()) {
        row.funding.help == 0
      }
    }
  }

  var rows = List<Month>()
  for at in 0..first.months_until(last) + 1 {
    invariant if at == 0 {
      wealth == old wealth
    } else {
      rows[0].wealth == old wealth and @leaves(rows[at - 1], wealth)
    }

    month = first.plus_months(at) else panic("no month is later than the last")
    rows.push(@in_month(month).live_through(month, edit wealth))
  }

  rows
}

fn Scenario.live_through(self, month: YearMonth, edit wealth: Wealth) -> Month {
  claim result.month == month and result.wealth == old wealth
  claim @is_assessed(result) and @leaves(result, wealth)

  opening = copy wealth
  counted_assets = wealth.counted(month.first_day())
  counted_gifts = @gift_rules.counted_total(@gifts, month)
  counted_income = @means_test.counted_income(@income)
  funding = @means_test.funding(counted_assets + counted_gifts, counted_income, @care.monthly_fees)

  costs = funding.he_pays + @care.monthly_living_costs
  shortfall = wealth.settle(@total_income(), costs, month.first_day())
  Month {
    month,
    wealth: opening,
    counted_assets,
    counted_gifts,
    funding,
    shortfall,
    owed: wealth.debt,
  }
}
