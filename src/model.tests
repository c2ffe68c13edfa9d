// Compares whole estimates with a slow model, which counts in cents and in days written as
// numbers such as 20270131, and asks every rule again in every month.
import time { Date }
import ./bands { Band, MeansTest }
import ./changes { Arrival, Cause, Change }
import ./estimate { Outlook }
import ./exemptions { Period }
import ./family { Asset, Care, Family, Gift, Setting }
import ./gifts { GiftRules }
import ./rules { Rules, SettingRules }
import ./standing { Standing }
import ./worlds { World, forecast_months, outlooks, two_years }

// This is right for the years that a world has.
fn days_in(year: Int, month: Int) -> Int {
  match month {
    2 => if year % 4 == 0 { 29 } else { 28 }
    4 | 6 | 9 | 11 => 30
    else => 31
  }
}

fn number(date: Date, months_later: Int = 0) -> Int {
  months = date.year * 12 + date.month - 1 + months_later
  (year, month) = (months / 12, months % 12 + 1)
  year * 10_000 + month * 100 + min(date.day, days_in(year, month))
}

fn list_days() -> List<Int> {
  var days = List<Int>()
  for year in 2026..2031 {
    for month in 1..=12 {
      for day in 1..=days_in(year, month) { days.push(year * 10_000 + month * 100 + day) }
    }
  }

  days
}

// No world's exemption starts or ends after these days.
const calendar: List<Int> = list_days()

fn days_from(first: Int) -> [Int] { calendar[calendar.partition_point(day => day < first)..] }

fn is_over(period: Period?, start: Date, today: Int) -> Bool {
  match period {
    none => false
    some(:weeks(count)) => today >= days_from(number(start))[7 * count]
    some(:months(count)) => today >= number(start, count)
  }
}

fn is_exempt_on(today: Int, asset: Asset, rules: SettingRules, family: Family, care: Care) -> Bool {
  rules.exemptions.any(rule => {
    if rule.kind != asset.kind { return false }
    care_start = care.started else family.first_month.first_day()
    acquired = asset.acquired else panic("every drawn asset has the date")
    if is_over(rule.after_care_starts, care_start, today) { return false }
    if is_over(rule.after_acquiring, acquired, today) { return false }
    wanted = rule.lived_in_by else return true
    family.household.any(person => {
      years = today / 10_000 - person.born.year
      age = if today >= number(person.born, 12 * years) { years } else { years - 1 }
      wanted.relations.has(person.relation)
        and not (person.moves_out is some(date) and today >= number(date))
        and not (wanted.min_age is some(least) and age < least)
        and not (wanted.under_age is some(bound) and age >= bound)
        and not (wanted.disabled and not person.disabled)
        and not (wanted.carer and not person.carer)
    })
  })
}

// His share comes first. Each odd cent goes to whoever is furthest below their exact share.
fn shares_in_cents(asset: Asset, rules: Rules) -> List<Int> {
  value = asset.value.units
  joint = asset.joint else return [value]
  var parts: List<Int> = [joint.his_parts] + joint.co_owners.map(owner => owner.parts)
  if rules.equal_shares_unless_documented.has(asset.kind) and not joint.documented {
    parts = List.filled(parts.size, 1)
  }

  whole = parts.sum()
  var shares = parts.map(part => value * part / whole)
  while shares.sum() < value {
    var furthest = 0
    for at in 1..parts.size {
      if value * (parts[at] - parts[furthest]) > whole * (shares[at] - shares[furthest]) {
        furthest = at
      }
    }

    shares[furthest] += 1
  }

  shares
}

fn gift_cents(gift: Gift, rules: GiftRules, today: Int) -> Int {
  is_excused = gift.relation is :partner or gift.value <= rules.small_gift_limit
  if is_excused or number(gift.date, rules.review_months) < today { 0 } else { gift.value.units }
}

fn help_cents(test: MeansTest, capital: Int, income: Int, fees: Int) -> Int {
  if capital > test.upper_limit.units { return 0 }
  if test.income_limit is some(limit) and income > limit.units { return 0 }

  var help = fees - max(income - test.income_allowance.units, 0)
  if test.tariff is some(tariff) {
    for _ in test.lower_limit.units..capital by 50 { help -= tariff.monthly.units }
  }

  max(help, 0)
}

fn turn_to_be_spent(asset: Asset) -> Int {
  match asset.kind {
    :savings => 0
    :home => 2
    else => 1
  }
}

fn in_spending_order(assets: [Asset]) -> List<Asset> {
  [0, 1, 2].flat_map(turn => assets.filter(asset => turn_to_be_spent(asset) == turn))
}

// One month. Its lists have an item for each asset, in the order of spending, or for each gift.
data Row {
  today: Int,
  saved: Int,
  left: List<Int>,
  counts: List<Bool>,
  gifts: List<Int>,
  capital: Int,
  band: Band,
  help: Int,
  shortfall: Int = 0,
  owed: Int = 0,
}

data Model { rules: Rules, family: Family, start: Setting, move: Date?, assets: List<Asset> }

fn Model.new(world: World, start: Setting, move: Date? = none) -> Model {
  family = world.family()
  Model { rules: world.rules(), family, start, move, assets: in_spending_order(family.assets) }
}

fn Model.setting(self, today: Int) -> Setting {
  if @move is some(date) and today >= number(date) { :residential_care } else { @start }
}

fn Model.local(self, today: Int) -> read SettingRules {
  if @setting(today) is :home_care { @rules.home_care } else { @rules.residential_care }
}

fn Model.care(self, today: Int) -> Care {
  if @setting(today) is :home_care { return @family.home_care }
  Care { ..@family.residential_care, started: @move else @family.residential_care.started }
}

fn Model.counts(self, asset: Asset, today: Int) -> Bool {
  not is_exempt_on(today, asset, @local(today), @family, @care(today))
}

fn Model.first_counted_day(self, asset: Asset, today: Int) -> Date? {
  day = try days_from(today).first_where(each => @counts(asset, each))
  Date.of(day / 10_000, day / 100 % 100, day % 100) else panic("the calendar has only real days")
}

fn Model.standing(self, asset: Asset) -> Standing {
  today = number(@family.first_month.first_day())
  if @counts(asset, today) { return :counted }
  :temporarily_exempt(@first_counted_day(asset, today) else return :exempt)
}

fn Model.rows(self) -> List<Row> {
  income = @family.income.sum(source => source.monthly.units)
  var left = @assets.map(asset => shares_in_cents(asset, @rules)[0]), saved = 0, owed = 0
  var rows = List<Row>()
  for months in 0..forecast_months {
    today = number(@family.first_month.first_day(), months)
    (test, care) = (@local(today).means_test, @care(today))
    benefit = if test.ignored_income.is_empty() { 0 } else { @family.income[1].monthly.units }
    counts = @assets.map(asset => @counts(asset, today))
    gifts = @family.gifts.map(gift => gift_cents(gift, @rules.gifts, today))
    capital = saved + counted_cents(left, counts) + gifts.sum()
    help = help_cents(test, capital, income - benefit, care.monthly_fees.units)
    band: Band = if help == 0 {
      :self_funded
    } else if capital > test.lower_limit.units {
      :partial_help
    } else {
      :maximum_help
    }

    var row = Row { today, saved, left, counts, gifts, capital, band, help }
    saved += income
    costs = care.monthly_fees.units - help + care.monthly_living_costs.units
    row.shortfall = pay(costs, edit saved, edit left, counts)
    owed = pay(owed, edit saved, edit left, counts) + row.shortfall
    row.owed = owed
    rows.push(row)
  }

  rows
}

// Pays a bill in cash, and then a cent at a time from the assets that count. Returns what's unpaid.
fn pay(bill: Int, edit cash: Int, edit left: List<Int>, counts: [Bool]) -> Int {
  cash -= bill
  for at in 0..left.size {
    while counts[at] and cash < 0 and left[at] > 0 {
      left[at] -= 1
      cash += 1
    }
  }

  unpaid = max(-cash, 0)
  cash += unpaid
  unpaid
}

fn counted_cents(left: [Int], counts: [Bool]) -> Int {
  var total = 0
  for at, cents in left {
    if counts[at] { total += cents }
  }

  total
}

fn Model.moves_between(self, before: Row, after: Row) -> Bool {
  @setting(before.today) != @setting(after.today)
}

// Whatever starts or stops counting, whichever way his capital went.
fn Model.causes_at_move(self, before: Row, after: Row) -> List<Cause> {
  var starting = List<Cause>(), stopping = List<Cause>()
  for at, asset in @assets {
    if after.left[at] == 0 or after.counts[at] == before.counts[at] { continue }
    if after.counts[at] {
      day = @first_counted_day(asset, before.today) else panic("it counts a month later")
      starting.push(:exemption_ended(at, day))
    } else {
      stopping.push(:exemption_began(at))
    }
  }

  for at, cents in after.gifts {
    if cents < before.gifts[at] { stopping.push(:gift_left_review(at)) }
  }

  starting + stopping
}

fn Model.arrival(self) -> Arrival? {
  rows = @rows()
  for at in 1..rows.size {
    if @moves_between(rows[at - 1], rows[at]) {
      return Arrival { at, causes: @causes_at_move(rows[at - 1], rows[at]) }
    }
  }

  none
}

// Except at a move, this is everything that moved his capital the way that it went.
fn Model.causes(self, before: Row, after: Row) -> List<Cause> {
  if @moves_between(before, after) { return @causes_at_move(before, after) }

  has_risen = after.capital > before.capital
  var causes = List<Cause>()
  for at, asset in @assets {
    if after.left[at] == 0 or after.counts[at] == before.counts[at] { continue }
    if has_risen and after.counts[at] {
      day = @first_counted_day(asset, before.today) else panic("it counts a month later")
      causes.push(:exemption_ended(at, day))
    }

    if not has_risen and before.counts[at] { causes.push(:exemption_began(at)) }
  }

  for at, cents in after.gifts {
    if not has_risen and cents < before.gifts[at] { causes.push(:gift_left_review(at)) }
  }

  gain = after.saved + after.left.sum() - before.saved - before.left.sum()
  if has_risen and gain > 0 { causes.push(:income_saved) }
  if not has_risen and gain < 0 { causes.push(:assets_spent) }
  causes
}

fn Model.changes(self) -> List<Change> {
  rows = @rows()
  var changes = List<Change>()
  for at in 1..rows.size {
    (before, after) = (rows[at - 1], rows[at])
    if before.band == after.band { continue }
    changes.push(Change { at, from: before.band, to: after.band, causes: @causes(before, after) })
  }

  changes
}

test "every month of each forecast matches the model" (world: World) {
  for (model, outlook) in each_forecast(world) {
    rows = model.rows()
    expect outlook.months.size == rows.size
    for at, row in outlook.months {
      expected = rows[at]
      expect number(row.month.first_day()) == expected.today
      expect outlook.setting_in(row.month) == model.setting(expected.today)
      expect row.wealth.saved_income.units == expected.saved
      expect row.wealth.holdings.map(holding => holding.balance.units) == expected.left
      expect row.counted_capital().units == expected.capital
      expect row.funding.band == expected.band
      expect row.funding.help.units == expected.help
      expect row.shortfall.units == expected.shortfall
      expect row.owed.units == expected.owed
    }
  }
}

test "every classification matches a walk through the days" (world: World) {
  for (model, outlook) in each_forecast(world) {
    expect outlook.standings == model.assets.map(asset => model.standing(asset))
  }
}

test "an exemption names a rule and a resident that are enough by themselves" (world: World) {
  for (model, outlook) in each_forecast(world) {
    for at, holding in outlook.months[0].wealth.holdings {
      for ground in holding.grounds {
        var alone = copy model
        alone.rules.home_care.exemptions.retain(rule => rule.name == ground.rule)
        alone.rules.residential_care.exemptions.retain(rule => rule.name == ground.rule)
        alone.family.household = []
        if ground.resident is some(who) { alone.family.household.push(model.family.household[who]) }
        for row in outlook.months {
          today = row.month.first_day()
          expect ground.covers(today) == not alone.counts(model.assets[at], number(today))
        }
      }
    }
  }
}

test "every change of band has the model's month and causes" (world: World) {
  for (model, outlook) in each_forecast(world) {
    expect outlook.changes == model.changes()
    expect outlook.arrival == model.arrival()
  }
}

test "every change of band has a cause, which may be the move" (world: World) {
  for outlook in outlooks(two_years(world.rules(), world.family())) {
    expect outlook.changes.all(
      change => not change.causes.is_empty() or outlook.arrival?.at == change.at
    )
  }
}

test "the assets come in the model's order, with its shares" (world: World) {
  rules = world.rules()
  family = world.family()
  stakes = two_years(rules, family).stakes
  expect stakes.map(stake => stake.asset) == in_spending_order(family.assets)
  for stake in stakes {
    cents: List<Int> = [stake.shares.his.units] + stake.shares.co_owners.map(share => share.units)
    expect cents == shares_in_cents(stake.asset, rules)
  }
}

fn each_forecast(world: World) -> List<(Model, Outlook)> {
  found = two_years(world.rules(), world.family())
  var pairs: List<(Model, Outlook)> = [
    (Model(world, :home_care), found.home_care),
    (Model(world, :residential_care), found.residential_care),
  ]
  if world.family().planned_move is some(date) {
    pairs.push((Model(world, :home_care, date), found.with_move else panic("he plans a move")))
  }

  pairs
}
