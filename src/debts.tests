// Whole forecasts for a parent who can't always pay.
import ./estimate { Outlook }
import ./examples { estimate_for, first_help, pensioner, row_in }
import ./family { Asset, Family, Gift, Resident }
import ./money { Amount }
import ./samples { asset, day, gift, month, resident }
import ./sections { sections_for }
import ./wealth { Wealth }
import ./worlds { World, outlooks, two_years }

// A gift of 30,000 keeps him from help for five years from its date.
fn after_gift(date: Str) -> Family {
  Family { ..pensioner(), gifts: [Gift { ..gift(date, 30_000), to: "Ben" }] }
}

// In residential care, the house is exempt until Eli turns 18 in 2028-08.
fn with_house(value: Amount) -> Family {
  Family {
    ..after_gift("2023-09-15"),
    assets: [asset(:savings, 10_000), Asset { ..asset(:home, value), name: "House" }],
    household: [Resident { ..resident(:grandchild, "2010-08-14"), name: "Eli" }],
  }
}

// Cara makes the house exempt again from 2036-03, when she's 60.
fn with_small_house() -> Family {
  var family = with_house(60_000)
  family.household.push(Resident { ..resident(:child, "1976-02-03"), name: "Cara" })
  family
}

// In home care, he has 300 a month to spare once he gets help.
fn with_spare_income() -> Family {
  var family = Family { ..after_gift("2022-03-15"), assets: [asset(:home, 120_000)] }
  family.home_care.monthly_living_costs = 690
  family
}

fn Outlook.unpaid(self, text: Str) -> (Amount, Amount) {
  row = row_in(self, text)
  (row.shortfall, row.owed)
}

test "what he couldn't pay comes out of the house once it counts" {
  family = with_house(120_000)
  outlook = estimate_for(family).residential_care
  expect outlook.unpaid("2027-03") == (290, 290)
  expect outlook.unpaid("2028-08") == (3430, 58_600)
  expect outlook.unpaid("2028-09") == (0, 0)
  expect row_in(outlook, "2028-09").funding.band is :self_funded
  expect row_in(outlook, "2028-09").counted_assets == 120_000
  expect row_in(outlook, "2028-10").counted_assets == 57_970

  helped = first_help(outlook)
  expect helped.month == month("2029-09") and helped.funding.band is :partial_help
  expect helped.counted_assets == 20_240 and helped.funding.he_pays == 1473.92
  expect sections_for(family).residential_care.summary.last_items(2) == [
    "He falls behind in 2027-03, and owes as much as 58,600.00 (in 2028-08).",
    "He has paid it all by the end of 2028-09.",
  ]
}

test "a house that's too small pays the month's costs, and then part of the debt" {
  family = with_small_house()
  outlook = estimate_for(family).residential_care
  expect row_in(outlook, "2028-09").funding.band is :self_funded
  expect row_in(outlook, "2028-09").counted_assets == 60_000
  expect outlook.unpaid("2028-09") == (0, 2030)
  expect first_help(outlook).month == month("2028-10")
  expect first_help(outlook).funding.band is :maximum_help
  expect sections_for(family).residential_care.summary.last_items(2) == [
    "He falls behind in 2027-03, and owes as much as 58,600.00 (in 2028-08).",
    "When the forecast ends, he still owes 2,030.00.",
  ]
}

test "a house that the debt used up gets no warning when it's exempt again" {
  lines = sections_for(with_small_house()).residential_care.changes
  expect lines.has("From 2028-09, he'd have to sell or borrow against House.")
  expect not lines.any(row => row.contains("only if he borrowed"))
}

test "spare income repays the debt before any is saved, and an exempt home never does" {
  family = with_spare_income()
  outlook = estimate_for(family).home_care
  months = outlook.months[..10]
  expect months.map(row => row.shortfall) == [590, 590, 590, 0, 0, 0, 0, 0, 0, 0]
  expect months.map(row => row.owed) == [590, 1180, 1770, 1470, 1170, 870, 570, 270, 0, 0]
  expect months.map(row => row.counted_assets) == [0, 0, 0, 0, 0, 0, 0, 0, 0, 30]
  expect first_help(outlook).month == month("2027-04")
  expect first_help(outlook).funding.band is :maximum_help
  expect outlook.closing.holdings[0].balance == 120_000
  expect sections_for(family).home_care.summary.last_items(2) == [
    "He falls behind in 2027-01, and owes as much as 1,770.00 (in 2027-03).",
    "He has paid it all by the end of 2027-09.",
  ]

  shorter = sections_for(family, through: "2027-08")
  expect shorter.home_care.summary.last() == "When the forecast ends, he still owes 270.00."
}

test "a debt that he can never pay stays, without interest" {
  family = after_gift("2022-03-15")
  outlook = estimate_for(family).residential_care
  expect first_help(outlook).month == month("2027-04")
  expect first_help(outlook).funding.band is :maximum_help
  expect outlook.months[2..].all(row => row.owed == 10_290)
  expect sections_for(family).residential_care.summary.last_items(2) == [
    "He falls behind in 2027-01, and owes as much as 10,290.00 (in 2027-03).",
    "When the forecast ends, he still owes 10,290.00.",
  ]
}

test "if he falls behind twice, the summary runs from the first shortfall to the last repayment" {
  // His award is exempt until 2027-03, and his house until 2028-08.
  var family = with_house(120_000)
  family.assets[0] = Asset { ..asset(:compensation, 20_000), acquired: day("2026-03-01") }
  outlook = estimate_for(family).residential_care
  expect outlook.months[..6].map(row => row.owed) == [3430, 6860, 0, 0, 0, 580]
  expect sections_for(family).residential_care.summary.last_items(2) == [
    "He falls behind in 2027-01, and owes as much as 48,600.00 (in 2028-08).",
    "He has paid it all by the end of 2028-09.",
  ]
}

fn cents_held(wealth: Wealth) -> Int {
  wealth.saved_income.units + wealth.holdings.sum(holding => holding.balance.units)
}

// This keeps the creditors' own books, and takes no figure for the debt from the forecast.
test "no bill is left unpaid while he has something that counts" (world: World) {
  family = world.family()
  found = two_years(world.rules(), family)
  for outlook in outlooks(found) {
    var unpaid = 0
    for at, row in outlook.months {
      next = outlook.months.get(at + 1)?.wealth else outlook.closing
      care = family.care(outlook.setting_in(row.month))
      unpaid += (row.funding.he_pays + care.monthly_living_costs).units
      unpaid -= family.income.sum(source => source.monthly.units)
      unpaid -= cents_held(row.wealth) - cents_held(next)
      expect unpaid == 0 or (unpaid > 0 and next.counted(row.month.first_day()) == 0)
    }
  }
}
