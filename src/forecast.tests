import ./samples { day, gift, month }
import ./standing { Ground }
import ./wealth { Holding }

// With no help he spends 3,000 of his capital a month, and with help he spends none.
const plain = Scenario {
  means_test: MeansTest { lower_limit: 10_000, upper_limit: 20_000, income_allowance: 100 },
  gift_rules: GiftRules { review_months: 12 },
  gifts: [],
  income: [Income { name: "Pension", kind: :pension, monthly: 1100 }],
  care: Care { monthly_fees: 4000, monthly_living_costs: 100 },
}

fn savings(balance: Amount) -> Holding { Holding { balance, grounds: [] } }

fn half_year(scenario: Scenario, holdings: [Holding]) -> List<Month> {
  var wealth = Wealth { holdings }
  Course { start: scenario }.run(edit wealth, month("2027-01"), month("2027-06"))
}

fn capital(rows: [Month]) -> List<Amount> { rows.map(row => row.counted_capital()) }

fn helped(rows: [Month]) -> List<Bool> { rows.map(row => row.funding.help > 0) }

test "help starts when his savings have fallen to the limit" {
  rows = half_year(plain, [savings(29_000)])
  expect capital(rows) == [29_000, 26_000, 23_000, 20_000, 20_000, 20_000]
  expect helped(rows) == [false, false, false, true, true, true]
}

test "an exemption that ends takes his help away, until the asset is spent" {
  house = Holding { balance: 20_000, grounds: [Ground { rule: "weeks", until: day("2027-02-10") }] }
  rows = half_year(plain, [savings(5000), house])
  expect capital(rows) == [5000, 5000, 25_000, 22_000, 19_000, 19_000]
  expect helped(rows) == [true, true, false, false, true, true]
}

test "a gift counts against him, but can't pay his fees" {
  rows = half_year(Scenario { ..plain, gifts: [gift("2026-03-20", 50_000)] }, [savings(4000)])
  expect capital(rows) == [54_000, 51_000, 50_000, 0, 0, 0]
  expect rows.map(row => row.shortfall) == [0, 2000, 3000, 0, 0, 0]
  expect helped(rows) == [false, false, false, true, true, true]
}

test "income that the test ignores still adds to his savings" {
  var scenario = plain
  scenario.means_test.ignored_income = [:disability_benefit]
  scenario.income.push(Income { name: "Mobility", kind: :disability_benefit, monthly: 300 })
  rows = half_year(scenario, [savings(19_500)])
  expect capital(rows) == [19_500, 19_800, 20_100, 17_400, 17_700, 18_000]
}

test "a forecast can reach the end of the calendar" {
  var wealth = Wealth { holdings: [] }
  expect Course { start: plain }.run(edit wealth, month("9999-11"), month("9999-12")).size == 2
}
