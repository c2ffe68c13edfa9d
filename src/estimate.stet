// The library's entry point: `estimate.of(rules, family, last_month)`.
import time { Date, YearMonth }
import ./changes { Arrival, Change }
import ./document_promises { is_needed }
import ./documents { Fact }
import ./exemptions
import ./family { Family, Setting }
import ./forecast { Course, Month, Move, Scenario, has_moved_by }
import ./gifts { ReviewedGift }
import ./move_promises { agree_before, nothing_differs_before_the_move }
import ./plans { Plan, opening_stay, stay_after_move }
import ./promises { Terms, is_in_spending_order, is_refused, is_too_large }
import ./rules { Rules, Stake }
import ./standing { Standing, classify, hand_over }
import ./wealth { Holding, Wealth }

// How things would go in one setting, or with a move. Its standings and holdings are in the order
// of the stakes.
pub data Outlook {
  setting: Setting,           // the one that he starts in
  move: Date? = none,         // the day on which he moves to residential care
  standings: List<Standing>,  // on the first day of the first month
  months: List<Month>,        // never empty
  closing: Wealth,            // what he has and owes after the last month's costs
  changes: List<Change>,
  arrival: Arrival? = none,  // if he moves, and the forecast reaches his first month there
}

// Returns the setting whose rules and costs the month has.
pub fn Outlook.setting_in(self, month: YearMonth) -> Setting {
  if @move is some(date) and has_moved_by(month, date) { :residential_care } else { @setting }
}

pub data Estimate {
  stakes: List<Stake>,  // in the order in which they'd be spent
  gifts: List<ReviewedGift>,
  home_care: Outlook,
  residential_care: Outlook,
  with_move: Outlook? = none,  // if the family plans one
  undocumented: List<Fact>,
}

pub type Problem = ends_before_it_starts | amounts_too_large

Problem is Shown {
  fn text(self) -> Text {
    match self {
      :ends_before_it_starts => "the forecast would end before first_month"
      :amounts_too_large => "the amounts are too large to add up"
    }
  }
}

// Forecasts from the family's first month through `last_month`.
pub fn of(rules: Rules, family: Family, last_month: YearMonth) -> Estimate {
  claim fails == is_refused(rules, family, last_month)

  // Every asset is there once, in the order of spending, and is divided as the rules say.
  claim if succeeds {
    is_permutation(result.stakes.map(stake => stake.asset), family.assets)
  }

  claim if succeeds {
    is_in_spending_order(result.stakes.map(stake => stake.asset))
  }

  claim if succeeds {
    every stake in result.stakes { rules.is_divided(stake) }
  }

  claim if succeeds {
    rules.gifts.is_reviewed(family.gifts, family.first_month, result.gifts)
  }

  claim if succeeds {
    every fact: Fact {
      result.undocumented.has(fact)
        == is_needed(rules, family, result.stakes.map(stake => stake.asset), fact)
    }
  }

  claim if succeeds {
    Terms { rules, family, setting: :home_care }.are_met(
      result.home_care, result.stakes, last_month,
    )
  }

  claim if succeeds {
    Terms { rules, family, setting: :residential_care }.are_met(
      result.residential_care, result.stakes, last_month,
    )
  }

  claim if succeeds { (result.with_move is none) == (family.planned_move is none) }
  claim if succeeds and result.with_move is some(moving) {
    Terms { rules, family, setting: :home_care, move: family.planned_move }.are_met(
      moving, result.stakes, last_month,
    )
  }

  claim if succeeds and family.planned_move is some(date) {
    result.with_move is some(moving) and agree_before(date, moving, result.home_care)
  }

  family.check_all()
  if last_month < family.first_month { fail Problem.ends_before_it_starts }
  if not sums_fit(family, last_month) { fail Problem.amounts_too_large }

  assets = family.assets.sorted_by(asset => asset.kind.liquidity.spending_order)
  stakes = assets.map(asset => rules.stake(asset))
  prove stakes.map(stake => stake.asset) == assets

  home_care = outlook(rules, family, stakes, :always_in(:home_care), last_month)
  residential_care = outlook(rules, family, stakes, :always_in(:residential_care), last_month)
  with_move =
    family.planned_move.map(date => outlook(rules, family, stakes, :move_on(date), last_month))
  if family.planned_move is some(date) and with_move is some(moving) {
    spec at_home = Terms { rules, family, setting: :home_care }
    proof nothing_differs_before_the_move(at_home, date, moving, home_care, stakes, last_month)
  }

  gifts = rules.gifts.review(family.gifts, family.first_month)
  undocumented = documents.needed(rules, family, assets)
  Estimate { stakes, gifts, home_care, residential_care, with_move, undocumented }
}

spec fn terms_of(rules: Rules, family: Family, plan: Plan) -> Terms {
  Terms { rules, family, setting: plan.first_setting(), move: plan.move_date() }
}

fn outlook(
  rules: Rules,
  family: Family,
  stakes: [Stake],
  plan: Plan,
  last_month: YearMonth,
) -> Outlook {
  proved require family.first_month <= last_month
  claim fails == terms_of(rules, family, plan).lacks_a_date(stakes)
  claim if succeeds {
    terms_of(rules, family, plan).are_met(result, stakes, last_month)
  }

  holdings = opening_holdings(rules, family, stakes, plan)
  course = course_of(rules, family, plan)
  standings = holdings.map(each => classify(each.grounds, family.first_month.first_day()))
  var wealth = Wealth { holdings }
  months = course.run(edit wealth, family.first_month, last_month)
  arrival = changes.find_arrival(course, months)
  Outlook {
    setting: plan.first_setting(),
    move: plan.move_date(),
    standings,
    changes: changes.find(course, months, arrival),
    arrival,
    months,
    closing: wealth,
  }
}

// Each holding has its grounds for the whole forecast, so nothing has to change at the move.
fn opening_holdings(rules: Rules, family: Family, stakes: [Stake], plan: Plan) -> List<Holding> {
  claim fails == terms_of(rules, family, plan).lacks_a_date(stakes)
  claim if succeeds { terms_of(rules, family, plan).governs(result, stakes) }

  claim if succeeds {
    every at, holding in result { holding.balance == stakes[at].shares.his }
  }

  setting = plan.first_setting()
  facts = opening_stay(family, setting).circumstances(family)
  move = plan.move_date().map(date => (date, stay_after_move(date).circumstances(family)))
  stakes.map(stake => {
    var grounds = exemptions.grounds(rules.of_setting(setting).exemptions, stake.asset, facts)
    if move is some((date, later_facts)) {
      later = exemptions.grounds(rules.residential_care.exemptions, stake.asset, later_facts)
      grounds = hand_over(grounds, later, date)
    }

    Holding { balance: stake.shares.his, grounds }
  })
}

fn course_of(rules: Rules, family: Family, plan: Plan) -> Course {
  match plan {
    :always_in(setting) => Course { start: scenario(rules, family, setting) }
    :move_on(date) => Course {
      start: scenario(rules, family, :home_care),
      move: Move { date, to: scenario(rules, family, :residential_care) },
    }
  }
}

fn scenario(rules: Rules, family: Family, setting: Setting) -> Scenario {
  Scenario {
    means_test: rules.of_setting(setting).means_test,
    gift_rules: rules.gifts,
    gifts: family.gifts,
    income: family.income,
    care: family.care(setting),
  }
}

// No sum in a forecast can be more than all that he has and earns, plus a month's costs, except his
// debt. That can't be more than every month's costs, less what he earns.
fn sums_fit(family: Family, last_month: YearMonth) -> Bool {
  proved require family.first_month <= last_month
  claim result == not is_too_large(family, last_month)

  months = family.first_month.months_until(last_month) + 1
  owned = family.assets.sum(asset => i128(asset.value.units))
  given = family.gifts.sum(gift => i128(gift.value.units))
  earned = family.income.sum(source => i128(source.monthly.units)) * months
  [family.home_care, family.residential_care].all(care => {
    costs = i128(care.monthly_fees.units) + care.monthly_living_costs.units
    max(owned + given + earned + costs, costs * months - earned) <= Int.max_value()
  })
}
