// Turns counted capital and income into a funding band, and divides a month's fees.
import json { Json }
import ./family { Income, IncomeKind }
import ./money { Amount, Money }

pub type Step = Money where it > 0

// He pays `monthly` for each step of capital, or part of one, above the lower limit.
pub data Tariff { for_each: Step, monthly: Amount }

pub data MeansTest {
  lower_limit: Amount,
  upper_limit: Amount,
  tariff: Tariff? = none,
  income_allowance: Amount,  // what he keeps of each month's income
  income_limit: Amount? = none,
  ignored_income: List<IncomeKind> = [],
} where lower_limit <= upper_limit, "lower_limit is above upper_limit"

pub MeansTest is Json

pub table Band | title: Str {
  self_funded  | "self-funded"
  partial_help | "partial help"
  maximum_help | "maximum help"
}

pub type Refusal = capital_over_limit | income_over_limit | contribution_covers_fees

pub data Funding { band: Band, refusal: Refusal?, he_pays: Amount, help: Amount }

internal fn Funding.is_helped(self) -> Bool { @help > 0 }

// The spec functions count in cents.
pub spec fn income_cents(test: MeansTest, income: [Income]) -> Int {
  income
    .filter(source => not test.ignored_income.has(source.kind))
    .sum(source => source.monthly.units)
}

// What the rules ask him to pay each month.
spec fn due(test: MeansTest, capital: Int, income: Int) -> Int {
  spare_income = max(income - test.income_allowance.units, 0)
  tariff = test.tariff else return spare_income
  steps = max(capital - test.lower_limit.units, 0).ceil_div(tariff.for_each.units)
  spare_income + steps * tariff.monthly.units
}

spec fn qualifies(test: MeansTest, capital: Int, income: Int, fees: Int) -> Bool {
  capital <= test.upper_limit.units
    and not (test.income_limit is some(limit) and income > limit.units)
    and due(test, capital, income) < fees
}

// Where several reasons hold, it's the first.
spec fn Refusal.is_true(self, test: MeansTest, capital: Int, income: Int, fees: Int) -> Bool {
  has_too_much = capital > test.upper_limit.units
  earns_too_much = test.income_limit is some(limit) and income > limit.units
  match self {
    :capital_over_limit => has_too_much
    :income_over_limit => earns_too_much and not has_too_much
    :contribution_covers_fees =>
      due(test, capital, income) >= fees and not has_too_much and not earns_too_much
  }
}

pub spec fn Funding.follows(self, test: MeansTest, capital: Int, income: Int, fees: Int) -> Bool {
  is_helped = qualifies(test, capital, income, fees)
  (@band is not :self_funded) == is_helped
    and (@band is :maximum_help) == (is_helped and capital <= test.lower_limit.units)
    and (@refusal is none) == is_helped
    and (if @refusal is some(reason) { reason.is_true(test, capital, income, fees) })
    and @help.units == (if is_helped { fees - due(test, capital, income) } else { 0 })
    and @he_pays.units == fees - @help.units
}

pub fn MeansTest.counted_income(self, income: [Income]) -> Amount {
  claim result.units == income_cents(self, income)

  income.sum(source => if @ignored_income.has(source.kind) { 0 } else { source.monthly })
}

pub fn MeansTest.funding(self, capital: Amount, income: Amount, fees: Amount) -> Funding {
  claim result.follows(self, capital.units, income.units, fees.units)

  // The fees are paid in full, and a band never promises help that comes to nothing.
  claim result.he_pays + result.help == fees
  claim (result.help > 0) == (result.band is not :self_funded)

  // Maximum help asks for none of his capital, and none of his allowance.
  claim if result.band is :maximum_help {
    income - result.he_pays >= min(income, @income_allowance)
  }

  if capital > @upper_limit { return refused(:capital_over_limit, fees) }
  if @income_limit is some(limit) and income > limit { return refused(:income_over_limit, fees) }

  cents = @tariff_cents(capital) + max(income - @income_allowance, 0).units
  if cents >= fees.units { return refused(:contribution_covers_fees, fees) }

  he_pays = Money.units(Int(cents))
  band: Band = if capital > @lower_limit { :partial_help } else { :maximum_help }
  Funding { band, refusal: none, he_pays, help: fees - he_pays }
}

fn refused(refusal: Refusal, fees: Amount) -> Funding {
  Funding { band: :self_funded, refusal, he_pays: fees, help: 0 }
}

// A steep tariff on a large sum may not fit in an Int.
fn MeansTest.tariff_cents(self, capital: Amount) -> i128 {
  tariff = @tariff else return 0
  if capital <= @lower_limit { return 0 }
  i128((capital - @lower_limit).units.ceil_div(tariff.for_each.units)) * tariff.monthly.units
}

pub proof fn less_capital_never_means_less_help(
  test: MeansTest,
  less: Amount,
  more: Amount,
  income: Amount,
  fees: Amount,
) {
  require less <= more

  claim test.funding(less, income, fees).help >= test.funding(more, income, fees).help
}
