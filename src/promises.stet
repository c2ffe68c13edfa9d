// What `estimate.of` promises. None of this is built. It starts from what the family entered, and
// not from the code's `of_setting`, `care`, `care_start` or `circumstances`, so that a slip in one
// of those can't change the promise too.
import time { Date, YearMonth }
import ./changes { lists_changes }
import ./estimate { Outlook }
import ./exemptions { Circumstances, applies, is_undated }
import ./family { Asset, Care, Family, Setting }
import ./forecast { Month, Scenario }
import ./rules { Rules, SettingRules, Stake }
import ./standing { Standing, is_exempt }
import ./wealth { Holding }

// Says that all that he has, gave and will earn, with one month's costs, is too much for an Int,
// or that what he'd owe with no help and nothing to spend but his income is.
pub spec fn is_too_large(family: Family, last_month: YearMonth) -> Bool {
  months = family.first_month.months_until(last_month) + 1
  income = family.income.sum(source => source.monthly.units)
  costs = max(monthly_cents(family.home_care), monthly_cents(family.residential_care))
  cents = family.assets.sum(asset => asset.value.units)
    + family.gifts.sum(gift => gift.value.units)
    + income * months
  cents + costs > Int.max_value() or (costs - income) * months > Int.max_value()
}

spec fn monthly_cents(care: Care) -> Int {
  care.monthly_fees.units + care.monthly_living_costs.units
}

// These are the only reasons for giving no estimate.
pub spec fn is_refused(rules: Rules, family: Family, last_month: YearMonth) -> Bool {
  family.has_mistake()
    or family.has_bad_move()
    or last_month < family.first_month
    or is_too_large(family, last_month)
    or family.assets.any(asset => is_undated(rules.home_care.exemptions, asset))
    or family.assets.any(asset => is_undated(rules.residential_care.exemptions, asset))
}

// This repeats the tables in family.stet on purpose, so that a slip in a row is noticed.
spec fn turn_to_be_spent(asset: Asset) -> Int {
  match asset.kind {
    :savings | :investments | :compensation => 1
    :home => 3
    else => 2
  }
}

pub spec fn is_in_spending_order(assets: [Asset]) -> Bool {
  every at in 1..assets.size {
    turn_to_be_spent(assets[at - 1]) <= turn_to_be_spent(assets[at])
  }
}

// All that one outlook is judged by. He starts in `setting`, and is in residential care from any
// `move` on.
pub spec data Terms { rules: Rules, family: Family, setting: Setting, move: Date? = none }

spec fn Terms.has_moved(self, day: Date) -> Bool { @move is some(date) and date <= day }

spec fn Terms.is_at_home(self, day: Date) -> Bool { @setting is :home_care and not @has_moved(day) }

spec fn Terms.local(self, day: Date) -> SettingRules {
  if @is_at_home(day) { @rules.home_care } else { @rules.residential_care }
}

spec fn Terms.care(self, day: Date) -> Care {
  if @is_at_home(day) { @family.home_care } else { @family.residential_care }
}

// What the month is judged by, which is the setting of its first day.
pub spec fn Terms.scenario(self, row: Month) -> Scenario {
  Scenario {
    means_test: @local(row.month.first_day()).means_test,
    gift_rules: @rules.gifts,
    gifts: @family.gifts,
    income: @family.income,
    care: @care(row.month.first_day()),
  }
}

// Says that the asset is exempt on that day, by some rule of the setting that he's then in.
spec fn Terms.exempts(self, asset: Asset, day: Date) -> Bool {
  started = if @has_moved(day) { @move } else { @care(day).started }
  care_start = started else @family.first_month.first_day()
  facts = Circumstances { household: @family.household, care_start }
  @local(day).exemptions.any(rule => applies(rule, asset, facts, day))
}

// Says that a rule of a setting that he's ever in needs an acquired date that wasn't given.
pub spec fn Terms.lacks_a_date(self, stakes: [Stake]) -> Bool {
  stakes.any(stake => {
    (@setting is :home_care and is_undated(@rules.home_care.exemptions, stake.asset))
      or ((@setting is :residential_care or @move is not none)
        and is_undated(@rules.residential_care.exemptions, stake.asset))
  })
}

// Says that there's a holding for each stake, which is exempt on just the days that the rules give.
pub spec fn Terms.governs(self, holdings: [Holding], stakes: [Stake]) -> Bool {
  holdings.size == stakes.size and every at, holding in holdings {
    every day: Date {
      is_exempt(holding.grounds, day) == @exempts(stakes[at].asset, day)
    }
  }
}

// Says that the standing is true of the asset on the first day, and for as long as it says.
spec fn Terms.is_standing(self, asset: Asset, standing: Standing) -> Bool {
  today = @family.first_month.first_day()
  match standing {
    :counted => not @exempts(asset, today)
    :exempt => every day: Date {
      if today <= day { @exempts(asset, day) }
    }
    :temporarily_exempt(end) => today < end and not @exempts(asset, end) and every day: Date {
      if today <= day < end { @exempts(asset, day) }
    }
  }
}

spec fn Terms.classifies_each_asset(self, outlook: Outlook, stakes: [Stake]) -> Bool {
  outlook.standings.size == stakes.size
    and every at, stake in stakes { @is_standing(stake.asset, outlook.standings[at]) }
}

// Says that the forecast has each month from the first through the last, once and in order.
spec fn Terms.runs_through(self, outlook: Outlook, last_month: YearMonth) -> Bool {
  outlook.months.size == @family.first_month.months_until(last_month) + 1
    and every at, row in outlook.months { @family.first_month.months_until(row.month) == at }
}

// Says that the forecast starts with his shares, nothing else and no debt.
spec fn starts_from(outlook: Outlook, stakes: [Stake]) -> Bool {
  first = outlook.months.first() else return false
  first.wealth.saved_income == 0
    and first.wealth.debt == 0
    and first.wealth.holdings.size == stakes.size
    and every at, holding in first.wealth.holdings { holding.balance == stakes[at].shares.his }
}

// Says that every month is judged by its own setting's exemptions, means test and fees.
spec fn Terms.judges_each_month(self, outlook: Outlook, stakes: [Stake]) -> Bool {
  every row in outlook.months {
    @governs(row.wealth.holdings, stakes) and @scenario(row).is_assessed(row)
  }
}

// Says that each month, including the last, leaves what it should for the next. So a move
// between two months neither gives nor takes a cent.
spec fn Terms.accounts_for_each_month(self, outlook: Outlook) -> Bool {
  last = outlook.months.last() else return false
  @scenario(last).leaves(last, outlook.closing) and every at in 1..outlook.months.size {
    @scenario(outlook.months[at - 1]).leaves(outlook.months[at - 1], outlook.months[at].wealth)
  }
}

// Says that, whatever went before, he's promised no help in a month that starts with an asset that
// is over the limit and that no rule exempts.
spec fn Terms.promises_no_false_help(self, outlook: Outlook, stakes: [Stake]) -> Bool {
  every row in outlook.months {
    row.wealth.holdings.size == stakes.size and every at, holding in row.wealth.holdings {
      if holding.balance > @local(row.month.first_day()).means_test.upper_limit
          and not @exempts(stakes[at].asset, row.month.first_day()) {
        row.funding.help == 0 and row.funding.band is :self_funded
      }
    }
  }
}

spec fn Terms.names_each_setting(self, outlook: Outlook) -> Bool {
  outlook.setting == @setting and outlook.move == @move and every row in outlook.months {
    (outlook.setting_in(row.month) is :home_care) == @is_at_home(row.month.first_day())
  }
}

// Says that the arrival is his first month after the move, and is missing only if there's none.
spec fn Terms.finds_arrival(self, outlook: Outlook) -> Bool {
  (if outlook.arrival is some(arrival) { arrival.at < outlook.months.size })
    and every at, row in outlook.months {
      @has_moved(row.month.first_day()) == (outlook.arrival is some(arrival) and arrival.at <= at)
    }
}

pub spec fn Terms.are_met(self, outlook: Outlook, stakes: [Stake], last_month: YearMonth) -> Bool {
  @names_each_setting(outlook)
    and @classifies_each_asset(outlook, stakes)
    and @runs_through(outlook, last_month)
    and starts_from(outlook, stakes)
    and @judges_each_month(outlook, stakes)
    and @accounts_for_each_month(outlook)
    and @promises_no_false_help(outlook, stakes)
    and lists_changes(outlook.changes, outlook.months)
    and @finds_arrival(outlook)
}
