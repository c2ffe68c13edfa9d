// Compares whole estimates with a slow model, which counts in cents and in days written as
// numbers such as 20270131, and asks every rule again in every month.
import time { Date }
import ./bands { Band, MeansTest, Tariff }
import ./estimate { Outlook }
import ./exemptions { Exemption, Occupant }
import ./family { Asset, AssetKind, Care, Family, Gift, Income, Resident }
import ./gifts { GiftRules }
import ./money { Money }
import ./rules { Rules, SettingRules }
import ./samples { month }
import ./shares { CoOwner, Joint }

// Few kinds, small amounts and nearby dates make the rules meet often.
type Few = Int where 0 <= it <= 9
type Kind = savings | vehicle | home

// The first, second or 28th day of one of ten months.
data Day { months: Few, day: Which }
type Which = first | second | late

data DrawnAsset { kind: Kind, value: Few, is_joint: Bool, acquired: Day }
data DrawnGift { date: Day, value: Few, to_partner: Bool }
data DrawnResident { is_partner: Bool, disabled: Bool, turns_18: Day, moves_out: Day? }
type Needs = anyone | partner | adult | minor | disabled
data DrawnRule { kind: Kind, needs: Needs?, care_months: Few?, acquired_months: Few? }

data DrawnSetting {
  lower: Few,
  width: Few,
  tariff: Few,
  allowance: Few,
  income_limit: Few?,
  ignores_benefit: Bool,
  exemptions: List<DrawnRule>,
  fees: Few,
  living_costs: Few,
  started: Day?,
}

data World {
  assets: List<DrawnAsset>,
  gifts: List<DrawnGift>,
  household: List<DrawnResident>,
  pension: Few,
  benefit: Few,
  review_months: Few,
  presumes_equal: Bool,
  home_care: DrawnSetting,
  residential_care: DrawnSetting,
}

fn Day.in_year(self, year: Int, first_month: Int = 1) -> Date {
  day = match @day {
    :first => 1
    :second => 2
    :late => 28
  }

  Date.of(year, first_month + @months, day) else panic("every month has that day")
}

fn Day.past(self) -> Date { @in_year(2026, 3) }

fn Kind.real(self) -> AssetKind { AssetKind.from_name(@name) else panic("the names match") }

fn DrawnRule.real(self) -> Exemption {
  occupant = @needs.map(needs => Occupant {
    relations: if needs is :partner { [:partner] } else { [:partner, :child] },
    min_age: if needs is :adult { 18 } else { none },
    under_age: if needs is :minor { 18 } else { none },
    disabled: needs is :disabled,
  })

  Exemption {
    name: "rule",
    kind: @kind.real(),
    lived_in_by: if @kind is :home { occupant } else { none },
    after_care_starts: @care_months.map(count => exemptions.Period.months(u32(count))),
    after_acquiring: @acquired_months.map(count => exemptions.Period.months(u32(count) * 2)),
  }
}

fn DrawnSetting.rules(self) -> SettingRules {
  means_test = MeansTest {
    lower_limit: Money.units(@lower * 60),
    upper_limit: Money.units((@lower + @width) * 60),
    tariff: Tariff { for_each: 0.5, monthly: Money.units(@tariff) },
    income_allowance: Money.units(@allowance * 5),
    income_limit: @income_limit.map(limit => Money.units(limit * 20)),
    ignored_income: if @ignores_benefit { [:benefit] } else { [] },
  }

  SettingRules { means_test, exemptions: @exemptions.map(rule => rule.real()) }
}

fn DrawnSetting.care(self) -> Care {
  Care {
    monthly_fees: Money.units(@fees * 30),
    monthly_living_costs: Money.units(@living_costs * 5),
    started: @started.map(day => day.past()),
  }
}

fn World.rules(self) -> Rules {
  Rules {
    name: "drawn",
    gifts: GiftRules {
      review_months: u32(@review_months) * 2,
      small_gift_limit: 1.2,
      excused_recipients: [:partner],
    },
    equal_shares_unless_documented: if @presumes_equal { [:savings] } else { [] },
    home_care: @home_care.rules(),
    residential_care: @residential_care.rules(),
  }
}

fn World.family(self) -> Family {
  third = Joint { his_parts: 1, co_owners: [CoOwner { name: "Ann", parts: 2 }] }
  first_home = @assets.find_where(drawn => drawn.kind is :home)
  var assets = List<Asset>()
  for at, drawn in @assets {
    assets.push(Asset {
      name: "asset {at}",
      kind: if drawn.kind is :home and first_home != at {
        :other_property
      } else {
        drawn.kind.real()
      },
      value: Money.units(drawn.value * 120),
      joint: if drawn.is_joint { third } else { none },
      acquired: drawn.acquired.past(),
    })
  }

  Family {
    parent: "Arthur",
    first_month: month("2027-01"),
    assets,
    gifts: @gifts.map(drawn => Gift {
      to: "Ann",
      relation: if drawn.to_partner { :partner } else { :child },
      date: drawn.date.past(),
      value: Money.units(drawn.value * 60),
    }),
    income: [
      Income { name: "Pension", kind: :pension, monthly: Money.units(@pension * 10) },
      Income { name: "Benefit", kind: :benefit, monthly: Money.units(@benefit * 5) },
    ],
    household: @household.map(drawn => Resident {
      name: "Beth",
      relation: if drawn.is_partner { :partner } else { :child },
      born: drawn.turns_18.in_year(2009),
      disabled: drawn.disabled,
      moves_out: drawn.moves_out.map(day => day.in_year(2027)),
    }),
    home_care: @home_care.care(),
    residential_care: @residential_care.care(),
  }
}

// The model starts here.

fn number(date: Date, months_later: Int = 0) -> Int {
  months = date.year * 12 + date.month - 1 + months_later
  months / 12 * 10_000 + (months % 12 + 1) * 100 + date.day
}

fn is_exempt_on(today: Int, asset: Asset, rules: SettingRules, family: Family, care: Care) -> Bool {
  rules.exemptions.any(rule => {
    if rule.kind != asset.kind { return false }
    care_start = care.started else Date { year: 2027, month: 1, day: 1 }
    acquired = asset.acquired else panic("every drawn asset has the date")
    if rule.after_care_starts is some(:months(n)) and today >= number(care_start, n) {
      return false
    }

    if rule.after_acquiring is some(:months(n)) and today >= number(acquired, n) { return false }
    wanted = rule.lived_in_by else return true
    family.household.any(person => {
      age = (today - number(person.born)) / 10_000
      wanted.relations.has(person.relation)
        and not (person.moves_out is some(date) and today >= number(date))
        and not (wanted.min_age is some(least) and age < least)
        and not (wanted.under_age is some(bound) and age >= bound)
        and not (wanted.disabled and not person.disabled)
    })
  })
}

fn his_cents(asset: Asset, rules: Rules) -> Int {
  if asset.joint is none { return asset.value.units }
  asset.value.units / if rules.equal_shares_unless_documented.has(asset.kind) { 2 } else { 3 }
}

fn gift_cents(gift: Gift, rules: GiftRules, today: Int) -> Int {
  is_excused = gift.relation is :partner or gift.value <= rules.small_gift_limit
  if is_excused or number(gift.date, rules.review_months) < today { 0 } else { gift.value.units }
}

fn help_cents(test: MeansTest, capital: Int, income: Int, fees: Int) -> Int {
  if capital > test.upper_limit.units { return 0 }
  if test.income_limit is some(limit) and income > limit.units { return 0 }

  tariff = test.tariff else panic("every drawn test has a tariff")
  var help = fees - max(income - test.income_allowance.units, 0)
  for _ in test.lower_limit.units..capital by 50 { help -= tariff.monthly.units }
  max(help, 0)
}

data Row { capital: Int, band: Band, help: Int, shortfall: Int }

fn model(rules: Rules, local: SettingRules, family: Family, care: Care) -> List<Row> {
  test = local.means_test
  income = family.income.sum(source => source.monthly.units)
  benefit = if test.ignored_income.is_empty() { 0 } else { family.income[1].monthly.units }
  var left = family.assets.map(asset => his_cents(asset, rules)), saved = 0, rows = List<Row>()
  for months in 0..24 {
    today = number(Date { year: 2027, month: 1, day: 1 }, months)
    counts = family.assets.map(asset => not is_exempt_on(today, asset, local, family, care))
    var capital = saved + family.gifts.sum(gift => gift_cents(gift, rules.gifts, today))
    for at, cents in left {
      if counts[at] { capital += cents }
    }

    help = help_cents(test, capital, income - benefit, care.monthly_fees.units)
    saved += income + help - care.monthly_fees.units - care.monthly_living_costs.units
    for turn in 0..3 {
      for at, asset in family.assets {
        its_turn = match asset.kind {
          :savings => 0
          :home => 2
          else => 1
        }

        while its_turn == turn and counts[at] and saved < 0 and left[at] > 0 {
          left[at] -= 1
          saved += 1
        }
      }
    }

    band: Band = if help == 0 {
      :self_funded
    } else if capital > test.lower_limit.units {
      :partial_help
    } else {
      :maximum_help
    }

    rows.push(Row { capital, band, help, shortfall: max(-saved, 0) })
    saved = max(saved, 0)
  }

  rows
}

fn rows_of(outlook: Outlook) -> List<Row> {
  outlook.months.map(row => Row {
    capital: row.counted_capital().units,
    band: row.funding.band,
    help: row.funding.help.units,
    shortfall: row.shortfall.units,
  })
}

test "every month of both settings matches the model" (world: World) {
  rules = world.rules()
  family = world.family()
  found = estimate.of(rules, family, month("2028-12"))
  expect rows_of(found.home_care) == model(rules, rules.home_care, family, family.home_care)
  expect rows_of(found.residential_care)
    == model(rules, rules.residential_care, family, family.residential_care)
}

test "every change of band has a cause" (world: World) {
  found = estimate.of(world.rules(), world.family(), month("2028-12"))
  changes = found.home_care.changes + found.residential_care.changes
  expect changes.all(change => not change.causes.is_empty())
}
