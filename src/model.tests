// Compares whole estimates with a slow model, which counts in cents and in days written as
// numbers such as 20270131, and asks every rule again in every month.
import time { Date }
import ./bands { Band, MeansTest }
import ./estimate { Outlook }
import ./exemptions { Period }
import ./family { Asset, Care, Family, Gift }
import ./gifts { GiftRules }
import ./rules { Rules, SettingRules }
import ./worlds { World, forecast_months, two_years }

// This is right for the years that a world has.
fn days_in(year: Int, month: Int) -> Int {
  match month {
    2 => if year % 4 == 0 { 29 } else { 28 }
    4 | 6 | 9 | 11 => 30
    else => 31
  }
}

fn number(date: Date, months_later: Int = 0) -> Int {
  months = date.year * 12 + date.month - 1 + months_later
  (year, month) = (months / 12, months % 12 + 1)
  year * 10_000 + month * 100 + min(date.day, days_in(year, month))
}

fn list_days() -> List<Int> {
  var days = List<Int>()
  for year in 2026..2030 {
    for month in 1..=12 {
      for day in 1..=days_in(year, month) { days.push(year * 10_000 + month * 100 + day) }
    }
  }

  days
}

// No world's exemption starts or ends after these days.
const calendar: List<Int> = list_days()

fn days_from(first: Int) -> [Int] { calendar[calendar.partition_point(day => day < first)..] }

fn is_over(period: Period?, start: Date, today: Int) -> Bool {
  match period {
    none => false
    some(:weeks(count)) => today >= days_from(number(start))[7 * count]
    some(:months(count)) => today >= number(start, count)
  }
}

fn is_exempt_on(today: Int, asset: Asset, rules: SettingRules, family: Family, care: Care) -> Bool {
  rules.exemptions.any(rule => {
    if rule.kind != asset.kind { return false }
    care_start = care.started else family.first_month.first_day()
    acquired = asset.acquired else panic("every drawn asset has the date")
    if is_over(rule.after_care_starts, care_start, today) { return false }
    if is_over(rule.after_acquiring, acquired, today) { return false }
    wanted = rule.lived_in_by else return true
    family.household.any(person => {
      years = today / 10_000 - person.born.year
      age = if today >= number(person.born, 12 * years) { years } else { years - 1 }
      wanted.relations.has(person.relation)
        and not (person.moves_out is some(date) and today >= number(date))
        and not (wanted.min_age is some(least) and age < least)
        and not (wanted.under_age is some(bound) and age >= bound)
        and not (wanted.disabled and not person.disabled)
        and not (wanted.carer and not person.carer)
    })
  })
}

// His share comes first. Each odd cent goes to whoever is furthest below their exact share.
fn shares_in_cents(asset: Asset, rules: Rules) -> List<Int> {
  value = asset.value.units
  joint = asset.joint else return [value]
  var parts: List<Int> = [joint.his_parts] + joint.co_owners.map(owner => owner.parts)
  if rules.equal_shares_unless_documented.has(asset.kind) and not joint.documented {
    parts = List.filled(parts.size, 1)
  }

  whole = parts.sum()
  var shares = parts.map(part => value * part / whole)
  while shares.sum() < value {
    var furthest = 0
    for at in 1..parts.size {
      if value * (parts[at] - parts[furthest]) > whole * (shares[at] - shares[furthest]) {
        furthest = at
      }
    }

    shares[furthest] += 1
  }

  shares
}

fn gift_cents(gift: Gift, rules: GiftRules, today: Int) -> Int {
  is_excused = gift.relation is :partner or gift.value <= rules.small_gift_limit
  if is_excused or number(gift.date, rules.review_months) < today { 0 } else { gift.value.units }
}

fn help_cents(test: MeansTest, capital: Int, income: Int, fees: Int) -> Int {
  if capital > test.upper_limit.units { return 0 }
  if test.income_limit is some(limit) and income > limit.units { return 0 }

  var help = fees - max(income - test.income_allowance.units, 0)
  if test.tariff is some(tariff) {
    for _ in test.lower_limit.units..capital by 50 { help -= tariff.monthly.units }
  }

  max(help, 0)
}

data Row { capital: Int, band: Band, help: Int, shortfall: Int }

fn model(rules: Rules, local: SettingRules, family: Family, care: Care) -> List<Row> {
  test = local.means_test
  income = family.income.sum(source => source.monthly.units)
  benefit = if test.ignored_income.is_empty() { 0 } else { family.income[1].monthly.units }
  var left = family.assets.map(asset => shares_in_cents(asset, rules)[0])
  var saved = 0
  var rows = List<Row>()
  for months in 0..forecast_months {
    today = number(family.first_month.first_day(), months)
    counts = family.assets.map(asset => not is_exempt_on(today, asset, local, family, care))
    var capital = saved + family.gifts.sum(gift => gift_cents(gift, rules.gifts, today))
    for at, cents in left {
      if counts[at] { capital += cents }
    }

    help = help_cents(test, capital, income - benefit, care.monthly_fees.units)
    saved += income + help - care.monthly_fees.units - care.monthly_living_costs.units
    for turn in 0..3 {
      for at, asset in family.assets {
        its_turn = match asset.kind {
          :savings => 0
          :home => 2
          else => 1
        }

        while its_turn == turn and counts[at] and saved < 0 and left[at] > 0 {
          left[at] -= 1
          saved += 1
        }
      }
    }

    band: Band = if help == 0 {
      :self_funded
    } else if capital > test.lower_limit.units {
      :partial_help
    } else {
      :maximum_help
    }

    rows.push(Row { capital, band, help, shortfall: max(-saved, 0) })
    saved = max(saved, 0)
  }

  rows
}

fn rows_of(outlook: Outlook) -> List<Row> {
  outlook.months.map(row => Row {
    capital: row.counted_capital().units,
    band: row.funding.band,
    help: row.funding.help.units,
    shortfall: row.shortfall.units,
  })
}

test "every month of both settings matches the model" (world: World) {
  rules = world.rules()
  family = world.family()
  found = two_years(rules, family)
  expect rows_of(found.home_care) == model(rules, rules.home_care, family, family.home_care)
  expect rows_of(found.residential_care)
    == model(rules, rules.residential_care, family, family.residential_care)
}

test "every change of band has a cause" (world: World) {
  found = two_years(world.rules(), world.family())
  changes = found.home_care.changes + found.residential_care.changes
  expect changes.all(change => not change.causes.is_empty())
}
