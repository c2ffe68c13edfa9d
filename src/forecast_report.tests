import ./estimate
import ./family { Income }
import ./money { Amount }
import ./rules { Rules }
import ./samples { asset, month, plain_family, plain_rules }

fn home_care_summary(rules: Rules, savings: Amount, pension: Amount) -> List<Text> {
  family = Family {
    ..plain_family(),
    assets: [asset(:savings, savings)],
    income: [Income { name: "Pension", kind: :pension, monthly: pension }],
  }

  summary(estimate.of(rules, family, month("2027-12")).home_care).lines().map(row => "{row.trim()}")
}

test "the summary says when income, and not capital, rules him out" {
  var rules = plain_rules()
  expect home_care_summary(rules, 0, 1000) == [
    "In home care: self-funded in 2027-01.",
    "When the forecast ends in 2027-12, he gets no help, as his own contribution covers the fees.",
  ]

  rules.home_care.means_test.income_limit = 500
  expect home_care_summary(rules, 0, 600)[1].ends_with("as his income is over the limit.")
}

test "help that keeps starting and stopping is summed up" {
  var rules = plain_rules()
  rules.home_care.means_test.income_allowance = 500
  expect home_care_summary(rules, 20_000, 500) == [
    "In home care: partial help in 2027-01.",
    "Help STOPS in 2027-02.",
    "Help starts in 2027-03.",
    "Help STOPS in 2027-04.",
    "Help starts in 2027-05.",
    "It starts or stops 7 more times.",
    "When the forecast ends in 2027-12, he gets no help, as his capital is over the limit.",
  ]
}
