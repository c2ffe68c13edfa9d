import ./family { Asset, Income }
import ./money { Money }
import ./samples { asset, day, gift, month, plain_family, plain_rules }
import ./shares { CoOwner, Joint }

fn first_year(family: Family, rules: Rules = plain_rules()) -> Estimate {
  of(rules, family, month("2027-12"))
}

fn owning(assets: [Asset]) -> Family { Family { ..plain_family(), assets } }

test "the home is judged separately for each setting" {
  found = first_year(owning([asset(:home, 200_000)]))
  expect found.home_care.standings == [:exempt]
  expect found.home_care.months.all(row => row.funding.band is :maximum_help)
  expect found.residential_care.standings == [:temporarily_exempt(day("2027-04-01"))]
  expect found.residential_care.months.find_where(row => row.funding.band is :self_funded) == 3
}

test "care that has started has used up part of its exemption" {
  var family = owning([asset(:home, 200_000)])
  family.residential_care.started = day("2026-11-20")
  expect first_year(family).residential_care.standings == [:temporarily_exempt(day("2027-02-20"))]
}

test "only his share counts, and the rules may presume an equal one" {
  joint = Joint { his_parts: 1, co_owners: [CoOwner { name: "Ann", parts: 3 }] }
  var family = owning([Asset { ..asset(:savings, 60_000), joint }])
  presuming = Rules { ..plain_rules(), equal_shares_unless_documented: [:savings] }
  expect first_year(family).home_care.months[0].counted_assets == 15_000
  expect first_year(family, presuming).home_care.months[0].counted_assets == 30_000

  family.assets[0].joint = Joint { ..joint, documented: true }
  expect first_year(family, presuming).home_care.months[0].counted_assets == 15_000
}

test "savings are spent first and the home last, however they're listed" {
  found = first_year(owning([asset(:home, 1), asset(:vehicle, 1), asset(:savings, 1)]))
  expect found.stakes.map(stake => stake.asset.kind) == [:savings, :vehicle, :home]
}

test "a forecast has at least its first month" {
  expect of(plain_rules(), plain_family(), month("2027-01")).home_care.months.size == 1
  expect of(plain_rules(), plain_family(), month("2026-12")) fails :ends_before_it_starts
}

test "amounts that can't be added up are refused" {
  half = Money.units(Int.max_value() / 2)
  var family = owning([asset(:savings, half)])
  expect first_year(family).home_care.months[0].counted_assets == half

  match each(0..4) {
    0 => family.assets.push(asset(:savings, half))
    1 => family.gifts.push(gift("2026-06-01", half))
    2 => family.income.push(Income { name: "Rent", kind: :rent, monthly: half.div(10, :down) })
    else => family.residential_care.monthly_living_costs = half
  }

  expect first_year(family) fails :amounts_too_large
}

test "costs are refused if he could come to owe more than can be added up" {
  var family = plain_family()
  family.gifts = [gift("2026-12-01", 30_000)]  // This keeps him from help all year.
  family.income = [Income { name: "Pension", kind: :pension, monthly: 1000 }]
  most = Money.units(Int.max_value() / 12)
  setting = each(Setting.all)
  edit care = if setting is :home_care { family.home_care } else { family.residential_care }
  care.monthly_fees = most + 1000
  extra: Money = each(0, 0.01)
  care.monthly_living_costs = extra

  if extra == 0 {
    found = first_year(family)
    expect max(found.home_care.closing.debt, found.residential_care.closing.debt) == most * 12
  } else {
    expect first_year(family) fails :amounts_too_large
  }
}
