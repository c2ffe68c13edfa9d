import ./samples { day }

// The middle holding is exempt until February.
fn three_holdings() -> Wealth {
  Wealth {
    saved_income: 50,
    holdings: [
      Holding { balance: 100, grounds: [] },
      Holding { balance: 1000, grounds: [Ground { rule: "January", until: day("2027-02-01") }] },
      Holding { balance: 200, grounds: [] },
    ],
  }
}

fn Wealth.amounts(self) -> List<Amount> { [@saved_income] + @holdings.map(each => each.balance) }

test "an exempt holding doesn't count until its exemption ends" {
  expect three_holdings().counted(day("2027-01-31")) == 350
  expect three_holdings().counted(day("2027-02-01")) == 1350
}

test "spare income is saved" {
  var wealth = three_holdings()
  expect wealth.settle(30, 10, day("2027-01-01")) == 0
  expect wealth.amounts() == [70, 100, 1000, 200]
}

test "costs come from income, then saved income, then each holding that counts" {
  var wealth = three_holdings()
  expect wealth.settle(30, 200, day("2027-01-01")) == 0
  expect wealth.amounts() == [0, 0, 1000, 180]
}

test "costs go unpaid before an exempt holding is spent" {
  var wealth = three_holdings()
  expect wealth.settle(0, 400, day("2027-01-01")) == 50
  expect wealth.amounts() == [0, 0, 1000, 0]
}

test "the month's costs are paid before the debt, and neither from an exempt holding" {
  var wealth = Wealth { ..three_holdings(), debt: 500 }
  expect wealth.settle(30, 200, day("2027-01-01")) == 0
  expect wealth.amounts() == [0, 0, 1000, 0] and wealth.debt == 320
}

test "only the income that's left after the debt is saved" {
  var wealth = Wealth { holdings: [], debt: 30 }
  expect wealth.settle(30, 10, day("2027-01-01")) == 0
  expect wealth.saved_income == 0 and wealth.debt == 10
  expect wealth.settle(30, 10, day("2027-02-01")) == 0
  expect wealth.saved_income == 10 and wealth.debt == 0
}
