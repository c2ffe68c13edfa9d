import ./bands { Tariff }
import ./family { Income }
import ./money { Amount }
import ./rules { Rules }
import ./samples { asset, plain_family, plain_rules }
import ./sections { rows_of, sections_for }

fn home_care_summary(rules: Rules, savings: Amount, pension: Amount) -> List<Text> {
  family = Family {
    ..plain_family(),
    assets: [asset(:savings, savings)],
    income: [Income { name: "Pension", kind: :pension, monthly: pension }],
  }

  sections_for(family, rules, "2027-12").home_care.summary
}

test "the summary says when income, and not capital, rules him out" {
  var rules = plain_rules()
  expect home_care_summary(rules, 0, 1000) == [
    "In home care: self-funded in 2027-01.",
    "When the forecast ends in 2027-12, he gets no help, as his own contribution covers the fees.",
  ]

  rules.home_care.means_test.income_limit = 500
  expect home_care_summary(rules, 0, 600)[1].ends_with("as his income is over the limit.")
}

test "help that keeps starting and stopping is summed up" {
  var rules = plain_rules()
  rules.home_care.means_test.income_allowance = 500
  expect home_care_summary(rules, 20_000, 500) == [
    "In home care: partial help in 2027-01.",
    "Help STOPS in 2027-02.",
    "Help starts in 2027-03.",
    "Help STOPS in 2027-04.",
    "Help starts in 2027-05.",
    "It starts or stops 7 more times.",
    "The longest stop begins in 2027-02, and lasts 1 month.",
    "When the forecast ends in 2027-12, he gets no help, as his capital is over the limit.",
  ]
}

// He pays 100 a month for each 1,000 that he has above 10,000, so from 19,000.01 to the upper limit
// of 20,000 he passes the asset test and still gets nothing.
fn home_care_table(savings: Amount, pension: Amount) -> List<Text> {
  var rules = plain_rules()
  rules.home_care.means_test.tariff = Tariff { for_each: 1000, monthly: 100 }
  rules.home_care.means_test.income_allowance = pension
  family = Family {
    ..plain_family(),
    assets: [asset(:savings, savings)],
    income: [Income { name: "Pension", kind: :pension, monthly: pension }],
  }

  rows_of(sections_for(family, rules, "2027-03").home_care.changes)
}

test "the table says why help stops while his capital is under the limit" {
  expect home_care_table(19_000, 1100) == [
    "2027-01 | partial help | 19,000.00 | 0.00 | 900.00 | 100.00",
    "2027-02 | self-funded | 19,200.00 | 0.00 | 1,000.00 | 0.00 | he has saved income; his own contribution covers the fees",
  ]
}

test "the table says why help doesn't start when his capital falls to the limit" {
  expect home_care_table(21_000, 0) == [
    "2027-01 | self-funded | 21,000.00 | 0.00 | 1,000.00 | 0.00 | his capital is over the limit",
    "2027-02 | self-funded | 20,000.00 | 0.00 | 1,000.00 | 0.00 | his own contribution covers the fees",
    "2027-03 | partial help | 19,000.00 | 0.00 | 900.00 | 100.00 | his assets have run down",
  ]
}
