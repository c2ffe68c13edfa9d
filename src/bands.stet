// Turns counted capital and income into a funding band, and divides a month's fees.
import json { Json }
import ./family { Income, IncomeKind }
import ./money { Amount, Money }

pub type Step = Money where it > 0

// He pays `monthly` for each step of capital, or part of one, above the lower limit.
pub data Tariff { for_each: Step, monthly: Amount }

pub data MeansTest {
  lower_limit: Amount,
  upper_limit: Amount,
  tariff: Tariff? = none,
  income_allowance: Amount,  // what he keeps of each month's income
  income_limit: Amount? = none,
  ignored_income: List<IncomeKind> = [],
} where lower_limit <= upper_limit, "lower_limit is above upper_limit"

pub MeansTest is Json

pub table Band | title: Str {
  self_funded  | "self-funded"
  partial_help | "partial help"
  maximum_help | "maximum help"
}

pub type Refusal = capital_over_limit | income_over_limit | contribution_covers_fees

pub data Funding { band: Band, refusal: Refusal?, he_pays: Amount, help: Amount }

pub fn MeansTest.counted_income(self, income: [Income]) -> Money {
  claim result >= 0

  income.sum(source => if @ignored_income.has(source.kind) { 0 } else { source.monthly })
}

// What the rules ask him to pay each month, in cents.
pub spec fn due(test: MeansTest, capital: Money, income: Money) -> Int {
  spare_income = max(income.units - test.income_allowance.units, 0)
  tariff = test.tariff else return spare_income
  steps = max(capital.units - test.lower_limit.units, 0).ceil_div(tariff.for_each.units)
  spare_income + steps * tariff.monthly.units
}

pub spec fn qualifies(test: MeansTest, capital: Money, income: Money, fees: Money) -> Bool {
  capital <= test.upper_limit
    and not (test.income_limit is some(limit) and income > limit)
    and due(test, capital, income) < fees.units
}

pub fn MeansTest.funding(self, capital: Amount, income: Amount, fees: Amount) -> Funding {
  spec is_helped = qualifies(self, capital, income, fees)

  claim (result.band is not :self_funded) == is_helped
  claim (result.band is :maximum_help) == (is_helped and capital <= @lower_limit)
  claim (result.refusal is none) == is_helped
  claim result.he_pays.units == if is_helped { due(self, capital, income) } else { fees.units }

  // The fees are paid in full, and a band never promises help that comes to nothing.
  claim result.he_pays + result.help == fees
  claim (result.help > 0) == (result.band is not :self_funded)

  // Maximum help asks for none of his capital, and none of his allowance.
  claim if result.band is :maximum_help {
    income - result.he_pays >= min(income, @income_allowance)
  }

  if capital > @upper_limit { return refused(:capital_over_limit, fees) }
  if @income_limit is some(limit) and income > limit { return refused(:income_over_limit, fees) }

  cents = @tariff_cents(capital) + max(income - @income_allowance, 0).units
  if cents >= fees.units { return refused(:contribution_covers_fees, fees) }

  he_pays = Money.units(Int(cents))
  band: Band = if capital > @lower_limit { :partial_help } else { :maximum_help }
  Funding { band, refusal: none, he_pays, help: fees - he_pays }
}

fn refused(refusal: Refusal, fees: Amount) -> Funding {
  Funding { band: :self_funded, refusal, he_pays: fees, help: 0 }
}

// A steep tariff on a large sum may not fit in an Int.
fn MeansTest.tariff_cents(self, capital: Amount) -> i128 {
  tariff = @tariff else return 0
  if capital <= @lower_limit { return 0 }
  i128((capital - @lower_limit).units.ceil_div(tariff.for_each.units)) * tariff.monthly.units
}

pub proof fn less_capital_never_means_less_help(
  test: MeansTest,
  less: Amount,
  more: Amount,
  income: Amount,
  fees: Amount,
) {
  require less <= more

  claim test.funding(less, income, fees).help >= test.funding(more, income, fees).help
}
