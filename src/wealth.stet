// What he owns and owes as the months go by, and the order in which he spends it.
import time { Date }
import ./money { Amount, Money }
import ./standing { Ground, is_exempt }

// What's left of his share of one asset.
pub data Holding { balance: Amount, grounds: List<Ground> }

// Saved income always counts, and is spent first. The holdings are then spent in order. The debt is
// the costs that he hasn't paid yet, and doesn't lower what counts.
pub data Wealth { saved_income: Amount = 0, holdings: List<Holding>, debt: Amount = 0 }

pub spec fn Wealth.total(self) -> Int {
  @saved_income.units + @holdings.sum(holding => holding.balance.units)
}

pub spec fn Wealth.net_worth(self) -> Int { @total() - @debt.units }

pub spec fn Wealth.exempt_total(self, day: Date) -> Int {
  @holdings.sum(holding => if is_exempt(holding.grounds, day) { holding.balance.units } else { 0 })
}

pub fn Holding.counted(self, day: Date) -> Amount {
  if is_exempt(@grounds, day) { 0 } else { @balance }
}

pub fn Wealth.counted(self, day: Date) -> Amount {
  claim result.units == @total() - @exempt_total(day)
  claim every holding in @holdings { is_exempt(holding.grounds, day) or holding.balance <= result }

  @saved_income + @holdings.sum(holding => holding.counted(day))
}

// Says that nothing that counts is left.
pub spec fn Wealth.is_spent(self, day: Date) -> Bool {
  @saved_income == 0
    and @holdings.all(holding => holding.balance == 0 or is_exempt(holding.grounds, day))
}

pub spec fn has_same_grounds(before: Wealth, after: Wealth) -> Bool {
  after.holdings.size == before.holdings.size
    and every at, holding in before.holdings { after.holdings[at].grounds == holding.grounds }
}

// Says that nothing exempt was spent, and that no holding grew or changed its exemptions.
pub spec fn spares_exempt(before: Wealth, after: Wealth, day: Date) -> Bool {
  after.holdings.size == before.holdings.size and every at, holding in before.holdings {
    after.holdings[at].grounds == holding.grounds
      and after.holdings[at].balance <= holding.balance
      and if is_exempt(holding.grounds, day) { after.holdings[at].balance == holding.balance }
  }
}

// Says that a holding was drawn on only once the saved income, and each holding before it that
// counts, had run out.
pub spec fn spends_in_order(before: Wealth, after: Wealth, day: Date) -> Bool {
  after.holdings.size == before.holdings.size and every at, holding in before.holdings {
    if after.holdings[at].balance < holding.balance {
      after.saved_income == 0 and every earlier in 0..at {
        after.holdings[earlier].balance == 0 or is_exempt(after.holdings[earlier].grounds, day)
      }
    }
  }
}

// Pays the costs and then the debt, from the income and then from whatever counts on that day, and
// saves any income that's left. Returns the part of the costs that couldn't be paid.
pub fn Wealth.settle(edit self, income: Amount, costs: Amount, day: Date) -> Amount {
  claim @net_worth() == (old self).net_worth() + income.units - costs.units
  claim spares_exempt(old self, self, day)
  claim spends_in_order(old self, self, day)
  claim if @debt > 0 { @is_spent(day) }

  // The month's own costs come before the debt, and what's unpaid of them is added to it.
  spec means = income.units + (old self).total() - (old self).exempt_total(day)
  claim result.units == max(costs.units - means, 0)
  claim result <= @debt

  spare = @saved_income + income - costs - @debt
  @saved_income = max(spare, 0)
  var unpaid: Amount = max(-spare, 0)
  for edit holding in @holdings {
    taken = min(holding.counted(day), unpaid)
    holding.balance -= taken
    unpaid -= taken
  }

  shortfall = max(unpaid - @debt, 0)
  @debt = unpaid
  shortfall
}
