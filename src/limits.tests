// Limits that README.md warns a family of, each shown by a change to the example family.
import ./examples { estimate_for, example_family, example_report, first_help, row_in }
import ./family { Family, Gift, Income }
import ./samples { asset, day, gift, month }
import ./sections { cut_report, rows_of, sections_for }

test "a gift later in the first month isn't taken off the values that were entered" {
  var family = Family {
    ..example_family(),
    gifts: [Gift { ..gift("2027-01-20", 20_000), to: "Ben" }],
  }

  twice = estimate_for(family).home_care
  expect row_in(twice, "2027-01").counted_assets == 32_000
  expect row_in(twice, "2027-01").counted_gifts == 20_000
  expect first_help(twice).month == month("2030-03")

  family.assets[1].value = 6000  // Savings
  once = estimate_for(family).home_care
  expect row_in(once, "2027-01").counted_assets == 12_000
  expect first_help(once).month == month("2028-05")
}

test "an exemption has no cap" {
  var family = example_family()
  family.assets.push(asset(:funeral_plan, 500_000))
  printed = sections_for(family)
  for section in [printed.home_care, printed.residential_care] {
    expect rows_of(section.standings).has("funeral_plan | exempt | Prepaid funeral")
  }

  expect printed.summary == cut_report(example_report).summary
}

fn with_only_the_home() -> Family {
  var family = Family { ..example_family(), gifts: [] }
  family.assets.retain(each => each.kind is :home)
  family
}

test "the means test doesn't subtract a debt" {
  var family = with_only_the_home()
  family.assets[0].value = 180_000
  family.residential_care.monthly_living_costs = 3000
  outlook = estimate_for(family).residential_care
  expect row_in(outlook, "2028-08").owed == 57_400

  row = row_in(outlook, "2028-09")
  expect row.counted_assets == 60_000 and row.funding.band is :self_funded and row.owed == 3700
  expect row_in(outlook, "2028-10").funding.band is :maximum_help
}

test "rent goes on after the property has been spent" {
  var family = Family {
    ..example_family(),
    assets: [asset(:other_property, 60_000)],
    gifts: [],
    household: [],
  }

  family.income.push(Income { name: "Rent", kind: :rent, monthly: 600 })
  family.residential_care.monthly_living_costs = 1130
  outlook = estimate_for(family).residential_care
  row = row_in(outlook, "2029-09")
  expect row.counted_assets == 0 and row.funding.he_pays == 1970
  expect row.shortfall == 1000 and row.owed == 1815.27
}

test "an asset, a gift or an income that's listed twice counts twice" {
  var family = example_family()
  family.assets.push(family.assets[1])
  family.gifts.push(family.gifts[0])
  family.income.push(family.income[1])
  months = estimate_for(family).home_care.months
  expect months[0].counted_assets == 32_000 + 26_000 and months[0].counted_gifts == 2 * 8000
  expect months[1].counted_assets == 31_110 + 26_000 + 540
}

fn with_only_cara(born: Str) -> Family {
  var family = with_only_the_home()
  family.household.retain(each => each.name == "Cara")
  family.household[0].born = day(born)
  family
}

test "one day's difference in a date can move a whole month's help" {
  in_time = sections_for(with_only_cara("1967-04-01")).residential_care
  too_late = sections_for(with_only_cara("1967-04-02")).residential_care
  for section in [in_time, too_late] {
    expect rows_of(section.standings)[0]
      .starts_with("Family home | temporarily exempt, counts from 2027-03-26 |")
  }

  expect in_time.summary == [
    "In residential care: maximum help in 2027-01.",
    "When the forecast ends in 2046-12, he gets maximum help.",
  ]
  expect too_late.summary[1..3] == ["Help STOPS in 2027-04.", "Help starts in 2027-05."]
  expect too_late.summary.any(
    row => row.starts_with("From 2027-05, his help assumes that he borrowed")
  )
}

test "the summary says nothing of a move that it never reaches" {
  family = Family { ..example_family(), planned_move: day("2092-03-15") }
  printed = sections_for(family).with_move else panic("the family plans a move")
  expect rows_of(printed.standings).any(row => row.starts_with("Family home | exempt |"))
  expect not printed.changes.any(row => row.contains("he moves"))
  expect printed.summary == [
    "With the move on 2092-03-15: self-funded in 2027-01.",
    "Help starts in 2028-05.",
    "When the forecast ends in 2046-12, he gets partial help.",
  ]
}
