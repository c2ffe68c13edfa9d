const means = MeansTest {
  lower_limit: 14_250,
  upper_limit: 23_250,
  tariff: Tariff { for_each: 250, monthly: 4 },
  income_allowance: 130,
}

fn helped(band: Band, he_pays: Amount) -> Funding {
  Funding { band, refusal: none, he_pays, help: 4000 - he_pays }
}

test "capital that's exactly at a limit isn't above it" {
  expect means.funding(23_250.01, 1130, 4000) == refused(:capital_over_limit, 4000)
  expect means.funding(23_250, 1130, 4000) == helped(:partial_help, 1144)
  expect means.funding(14_250.01, 1130, 4000) == helped(:partial_help, 1004)
  expect means.funding(14_250, 1130, 4000) == helped(:maximum_help, 1000)
}

test "income below the allowance doesn't offset the tariff" {
  expect means.funding(14_500, 100, 4000) == helped(:partial_help, 4)
}

test "income can rule him out, however little he has" {
  capped = MeansTest { ..means, income_limit: 2900 }
  expect capped.funding(0, 2900, 4000) == helped(:maximum_help, 2770)
  expect capped.funding(0, 2900.01, 4000) == refused(:income_over_limit, 4000)
  expect means.funding(0, 4130, 4000) == refused(:contribution_covers_fees, 4000)
}

test "a tariff too large for an Int is still compared with the fees" {
  huge: Amount = 1_000_000_000_000_000
  steep = MeansTest { ..means, upper_limit: huge, tariff: Tariff { for_each: 0.01, monthly: huge } }
  expect steep.funding(huge, 0, 4000) == refused(:contribution_covers_fees, 4000)
}

test "some kinds of income are ignored" {
  income = [
    Income { name: "State", kind: :pension, monthly: 900 },
    Income { name: "Mobility", kind: :disability_benefit, monthly: 300 },
  ]
  expect means.counted_income(income) == 1200
  expect MeansTest { ..means, ignored_income: [:disability_benefit] }.counted_income(income) == 900
}
