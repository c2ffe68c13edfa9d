// Reads the printed report back, and checks that it says what the estimate does. These tests use
// none of the report's own helpers, and find the changes of band from the months.
import ./changes { Cause, Change }
import ./documents { Fact }
import ./estimate { Estimate, Outlook }
import ./family { Family, Gift }
import ./forecast { Month }
import ./money { Amount, Money }
import ./report
import ./rules { Stake }
import ./samples { month, plain_family, plain_rules }
import ./sections { ForecastSection, Sections, cut_report, rows_of, with_bars }
import ./shortlist { GiftCount }
import ./summary
import ./worlds { Day, DrawnMove, DrawnRule, Kind, World, outlooks, two_years }

// A world's report, beside the estimate that it was printed from.
data Printed { family: Family, found: Estimate, sections: Sections }

fn Printed.new(world: World, latest_gifts: GiftCount? = none) -> Printed {
  rules = world.rules()
  family = world.family()
  found = two_years(rules, family)
  text = report.text(rules, family, found, is_monthly: true, latest_gifts: latest_gifts)
  sections = cut_report(text, is_monthly: true)
  expect sections.with_move?.heading == family.planned_move.map(date => "WITH THE MOVE ON {date}")
  Printed { family, found, sections }
}

fn Printed.forecasts(self) -> List<(Outlook, ForecastSection)> {
  var pairs: List<(Outlook, ForecastSection)> = [
    (@found.home_care, @sections.home_care),
    (@found.residential_care, @sections.residential_care),
  ]
  if @found.with_move is some(outlook) {
    pairs.push((outlook, @sections.with_move else panic("he plans a move")))
  }

  pairs
}

fn Printed.move(self) -> Text { "{@family.planned_move else panic("he plans no move")}" }

fn Printed.asset(self, at: Size) -> Text { @found.stakes[at].asset.name }

fn money(value: Money) -> Text {
  "{(value.units / 100).with_commas()}.{(value.units % 100).zero_pad(2)}"
}

fn words(name: Str) -> Text { name.replace("self_", "self-").replace("_", " ") }

fn table_of(headings: Str, take rows: List<Text>) -> List<Text> {
  if rows.is_empty() { return ["None."] }
  rows.insert(0, headings)
  rows
}

fn figures(row: Month) -> Text {
  amounts = [row.counted_assets, row.counted_gifts, row.funding.he_pays, row.funding.help]
  "{row.month} | {words(row.funding.band.name)} | " + amounts.map(each => money(each)).join(" | ")
}

fn refusal(row: Month) -> Str? {
  match try row.funding.refusal {
    :capital_over_limit => "his capital is over the limit"
    :income_over_limit => "his income is over the limit"
    :contribution_covers_fees => "his own contribution covers the fees"
  }
}

fn expected_summary(title: Str, stakes: [Stake], months: [Month]) -> List<Text> {
  var lines: List<Text> = ["{title}: {words(months[0].funding.band.name)} in {months[0].month}."]
  var turns = 0
  for at in 1..months.size {
    is_helped = months[at].funding.help > 0
    if is_helped == (months[at - 1].funding.help > 0) { continue }
    turns += 1
    verb = if is_helped { "starts" } else { "STOPS" }
    if turns <= 4 { lines.push("Help {verb} in {months[at].month}.") }
  }

  if turns == 5 { lines.push("It starts or stops 1 more time.") }
  if turns > 5 { lines.push("It starts or stops {turns - 4} more times.") }
  if turns > 4 { lines.push(longest_stop(months)) }
  last = months[months.size - 1]
  outcome = refusal(last).map(why => "no help, as {why}") else words(last.funding.band.name)
  lines.push("When the forecast ends in {last.month}, he gets {outcome}.")
  lines + borrowing(stakes, months) + debt(months)
}

// Tries each length from the greatest down, and each start from the earliest.
fn longest_stop(months: [Month]) -> Text {
  for length in reverse 1..months.size {
    for start in 1..=months.size - length {
      end = start + length
      if months[start - 1].funding.help == 0 { continue }
      if months[start..end].any(row => row.funding.help > 0) { continue }
      opening = "The longest stop begins in {months[start].month}, and lasts"
      if end == months.size { return "{opening} until the forecast ends." }
      return if length == 1 { "{opening} 1 month." } else { "{opening} {length} months." }
    }
  }

  panic("help never stops")
}

// Help rests on a loan if part of something that he'd have to sell is gone, and the rest is exempt.
fn borrowing(stakes: [Stake], months: [Month]) -> List<Text> {
  var lines = List<Text>()
  for at, stake in stakes {
    if stake.asset.kind is :savings { continue }
    for row in months {
      holding = row.wealth.holdings[at]
      is_exempt = holding.grounds.any(ground => ground.covers(row.month.first_day()))
      if row.funding.help > 0 and is_exempt and 0 < holding.balance < stake.shares.his {
        lines.push(
          "From {row.month}, his help assumes that he borrowed against {stake.asset.name}. If it was sold, help may come later or be less."
        )
        break
      }
    }
  }

  lines
}

fn debt(months: [Month]) -> List<Text> {
  var behind = "", peak = "", repaid = "", most: Money = 0, owed: Money = 0
  for row in months {
    if behind == "" and row.owed > 0 { behind = "{row.month}" }
    if row.owed < owed { repaid = "{row.month}" }
    if row.owed > most {
      most = row.owed
      peak = "{row.month}"
    }

    owed = row.owed
  }

  if most == 0 { return [] }
  start = "He falls behind in {behind}, and owes as much as {money(most)} (in {peak})."
  if owed == 0 { return [start, "He has paid it all by the end of {repaid}."] }
  [start, "When the forecast ends, he still owes {money(owed)}."]
}

// The estimate that the family would get once it had the papers for who owns each asset.
fn with_papers(world: World) -> Estimate {
  var family = world.family()
  for edit asset in family.assets {
    if edit asset.joint is some(joint) { joint.documented = true }
  }

  two_years(world.rules(), family)
}

fn Printed.changed_shares(self, documented: Estimate) -> List<Text> {
  var lines = List<Text>()
  for at, stake in @found.stakes {
    (now, later) = (stake.shares.his, documented.stakes[at].shares.his)
    start = "His share of {@asset(at)} is taken as {money(now)} until documented. With papers it's {money(later)}"
    if later > now { lines.push("{start}, so help may come later or be less.") }
    if later < now {
      lines.push("{start}, so help may come sooner, and the rest isn't his to spend.")
    }
  }

  lines
}

fn check_summary(world: World) {
  printed = Printed(world)
  stakes = printed.found.stakes
  var expected = expected_summary("In home care", stakes, printed.found.home_care.months)
    + expected_summary("In residential care", stakes, printed.found.residential_care.months)
  if printed.found.with_move is some(outlook) {
    expected += expected_summary("With the move on {printed.move()}", stakes, outlook.months)
  }

  expect with_bars(printed.sections.summary)
    == expected + printed.changed_shares(with_papers(world))
}

test "the summary gives the months in which help starts and stops, and any debt" (world: World) {
  check_summary(world)
}

// Few worlds exempt an asset after he has drawn on it. In these, his cars and home count until he
// moves, and are exempt from then on.
test "the summary names each asset whose loan his help rests on" (drawn: World, move: Day) {
  var world = World { ..drawn, move: DrawnMove { day: move, is_late: false } }
  world.residential_care.started = none
  world.home_care.exemptions = []
  for kind in [Kind.vehicle, :home] {
    world.residential_care.exemptions.push(DrawnRule {
      kind,
      occupant: none,
      after_care_starts: none,
      after_acquiring: none,
    })
  }

  check_summary(world)
}

// A forecast for home care, in which he gets help in just the months whose bits are set. Maximum
// and partial help take turns, so that the band also changes while help goes on.
fn with_help_in(bits: Int, take outlook: Outlook) -> Outlook {
  means_test = plain_rules().home_care.means_test
  for at in 0..outlook.months.size {
    capital: Amount = if (bits >> at) % 2 == 0 { 30_000 } else if at % 2 == 0 { 15_000 } else { 0 }
    outlook.months[at].funding = means_test.funding(capital, 0, 1000)
    to = outlook.months[at].funding.band
    if outlook.months.get(at - 1)?.funding.band is some(from) and from != to {
      outlook.changes.push(Change { at, from, to, causes: [] })
    }
  }

  outlook
}

test "however help comes and goes in a year, the summary gives its longest stop" {
  steady = estimate.of(plain_rules(), plain_family(), month("2027-12")).home_care
  for bits in 0..1 << 12 {
    outlook = with_help_in(bits, steady)
    expect summary.of_forecast([], outlook).lines().map(row => "{row.trim()}")
      == expected_summary("In home care", [], outlook.months)
  }
}

test "papers change no forecast unless the summary says that they may" (world: World) {
  printed = Printed(world)
  is_warned = printed.sections.summary.any(row => row.contains("With papers"))
  expect is_warned == (outlooks(with_papers(world)) != outlooks(printed.found))
}

test "each asset is printed with every owner's share" (world: World) {
  printed = Printed(world)
  rows = printed.found.stakes.map(stake => {
    start = "{stake.asset.name} | {money(stake.asset.value)} | {money(stake.shares.his)}"
    stated = stake.asset.joint else return "{start} | none"
    var others = List<Text>()
    for at, share in stake.shares.co_owners {
      others.push("{stated.co_owners[at].name} {money(share)}")
    }

    is_overruled = world.presumes_equal
      and stake.asset.kind is :savings
      and not stated.documented
      and (stated.his_parts != 1 or stated.co_owners.any(owner => owner.parts != 1))
    note = if is_overruled { " (taken as equal until documented)" } else { "" }
    "{start} | {others.join(", ")}{note}"
  })

  expect with_bars(printed.sections.assets)
    == table_of("Asset | Value | His share | Other shares", rows)
}

test "each gift is printed with whether it counts, and until when" (world: World) {
  printed = Printed(world)
  rows = printed.found.gifts.map(each => {
    end = each.leaves_review else panic("every drawn review period ends")
    treatment = match each.treatment {
      :counted => "counted, and drops out in {end}"
      :small => "in the review period, but too small to count"
      :excused_recipient => "in the review period, but the rules excuse gifts to this relation"
      :before_review_period => "before the review period"
    }

    "{each.gift.date} | {each.gift.to} | {money(each.gift.value)} | {treatment}"
  })

  expect with_bars(printed.sections.gifts) == table_of("Date | To | Value | Treatment", rows)
}

// Counts the gifts that have a later date than this one, or the same date and a later entry.
fn gifts_after(family: Family, at: Size) -> Int {
  var count = 0
  for other, gift in family.gifts {
    if (gift.date, other) > (family.gifts[at].date, at) { count += 1 }
  }

  count
}

test "a short table has the latest gifts and all in review, and sums up the rest" (world: World) {
  count = each(1, 2, 5)
  whole = Printed(world)
  family = whole.family
  review_start = family.first_month.first_day().plus_months(-Int(world.rules().gifts.review_months))
    else panic("every drawn review period is within the calendar")
  var expected = with_bars(whole.sections.gifts[..1])
  var left_out = 0, total: Money = 0
  for at, gift in family.gifts {
    if gifts_after(family, at) < count or gift.date >= review_start {
      expected.push(rows_of(whole.sections.gifts)[at])
    } else {
      left_out += 1
      total += gift.value
    }
  }

  if left_out == 1 {
    expected.push("And 1 earlier gift, worth {money(total)} in all.")
  }

  if left_out > 1 {
    expected.push("And {left_out} earlier gifts, worth {money(total)} in all.")
  }

  short = Printed(world, count).sections
  expect with_bars(short.gifts) == expected
  expect Sections { ..short, gifts: whole.sections.gifts } == whole.sections
}

// Describes the asset's exemptions that are in force or still to come.
fn Printed.exemptions(self, outlook: Outlook, at: Size) -> List<Text> {
  today = @family.first_month.first_day()
  outlook.months[0].wealth.holdings[at].grounds.filter_map(ground => {
    start = ground.from else today
    if ground.until is some(end) and (end <= today or end <= start) { return none }
    who = ground.resident.map(position => " (resident {position})") else ""
    starts = if start > today { ", starts {start}" } else { "" }
    ends = ground.until.map(end => ", ends {end}") else ""
    "{ground.rule}{who}{starts}{ends}"
  })
}

test "each asset's classification is printed under its own setting" (world: World) {
  printed = Printed(world)
  for (outlook, section) in printed.forecasts() {
    var rows = List<Text>()
    for at, standing in outlook.standings {
      status = match standing {
        :counted => "counted"
        :exempt => "exempt"
        :temporarily_exempt(day) => "temporarily exempt, counts from {day}"
      }

      reasons = printed.exemptions(outlook, at)
      rows.push("{printed.asset(at)} | {status}" + (reasons.first().map(it => " | {it}") else ""))
      for more in 1..reasons.size { rows.push(reasons[more]) }
    }

    expect with_bars(section.standings) == table_of("Asset | Status | Exemptions", rows)
  }
}

fn Printed.cause(self, cause: Cause) -> Text {
  match cause {
    :exemption_ended(at, day) => "{@asset(at)} counts from {day}"
    :income_saved => "he has saved income"
    :exemption_began(at) => "{@asset(at)} has become exempt"
    :gift_left_review(at) => "the gift to recipient {at} has left the review period"
    :assets_spent => "his assets have run down"
  }
}

fn Printed.warnings(self, outlook: Outlook) -> List<Text> {
  var lines = List<Text>()
  for at, stake in @found.stakes {
    if stake.asset.kind is :savings { continue }
    var is_drawn_on = false
    for index, row in outlook.months {
      holding = row.wealth.holdings[at]
      is_exempt = holding.grounds.any(ground => ground.covers(row.month.first_day()))
      if is_drawn_on and is_exempt and holding.balance > 0 {
        lines.push(
          "From {row.month}, {stake.asset.name} is exempt only if he borrowed against it. If it was sold, what's left still counts."
        )
        break
      }

      next = outlook.months.get(index + 1)?.wealth else outlook.closing
      if not is_drawn_on and next.holdings[at].balance < holding.balance {
        lines.push("From {row.month}, he'd have to sell or borrow against {stake.asset.name}.")
        is_drawn_on = true
      }
    }
  }

  unpaid = outlook.months.filter(row => row.shortfall > 0)
  if unpaid.first() is some(first) {
    count = if unpaid.size == 1 { "1 month" } else { "{unpaid.size} months" }
    lines.push(
      "In {count}, his income and counted assets don't cover his costs. The first is {first.month}, by {money(first.shortfall)}."
    )
  }

  lines
}

const month_headings = "Month | Band | Counted assets | Counted gifts | He pays | Help"

test "every change of band is printed in its month, and then each warning" (world: World) {
  printed = Printed(world)
  for (outlook, section) in printed.forecasts() {
    months = outlook.months
    var rows: List<Text> = [
      figures(months[0]) + (refusal(months[0]).map(why => " | {why}") else ""),
    ]
    var changes = 0
    for at in 1..months.size {
      var why = List<Text>()
      has_moved = outlook.setting_in(months[at].month) != outlook.setting_in(months[at - 1].month)
      if months[at].funding.band != months[at - 1].funding.band {
        why = outlook.changes[changes].causes.map(cause => printed.cause(cause))
        changes += 1
      } else if has_moved {
        arrival = outlook.arrival else panic("he has moved")
        why = arrival.causes.map(cause => printed.cause(cause))
      } else if refusal(months[at]) == refusal(months[at - 1]) {
        continue
      }

      if has_moved {
        why.insert(0, "he moves to residential care on {printed.move()}")
      }

      if refusal(months[at]) is some(reason) { why.push(reason) }
      rows.push("{figures(months[at])} | {why.join("; ")}")
    }

    expect with_bars(section.changes)
      == table_of("{month_headings} | Why", rows) + printed.warnings(outlook)
  }
}

test "the table's latest row gives each month's band, and any reason for no help" (world: World) {
  printed = Printed(world)
  for (outlook, section) in printed.forecasts() {
    rows = rows_of(section.changes).filter(row => row.contains(" | "))
    for each in outlook.months {
      latest = rows.last_where(row => row[..7] <= "{each.month}") else panic("no first row")
      expect latest.contains(" | {words(each.funding.band.name)} | ")
      if refusal(each) is some(why) { expect latest.ends_with(why) }
    }
  }
}

test "the monthly table has every month's figures" (world: World) {
  printed = Printed(world)
  for (outlook, section) in printed.forecasts() {
    rows = outlook.months.map(row => "{figures(row)} | {money(row.shortfall)} | {money(row.owed)}")
    expect with_bars(section.monthly) == table_of("{month_headings} | Shortfall | Owed", rows)
  }
}

// Returns the start of the line that asks for the fact, up to the advice on which papers will do.
fn Printed.request(self, fact: Fact) -> Text {
  match fact {
    :asset_value(at) => "What {@asset(at)} is worth"
    :ownership(at) => "Who owns how much of {@asset(at)} "
    :acquired_date(at) => "When he acquired {@asset(at)} "
    :gift(at) => "The gift to recipient {at} on {@family.gifts[at].date}"
    :income(at) => "His income from {@family.income[at].name}"
    :residence(at) => "That resident {at} lives in his home"
    :age(at) => "When resident {at} was born"
    :disability(at) => "That resident {at} is disabled"
    :caring(at) => "That resident {at} cares for him"
    :fees(setting) => "The fees for {words(setting.name)}"
    :care_start(setting) => "When {words(setting.name)} started"
  }
}

test "each fact that needs documents is printed, and names the right thing" (world: World) {
  printed = Printed(world)
  lines = printed.sections.documents
  expect lines.size == printed.found.undocumented.size
  for at, fact in printed.found.undocumented {
    expect lines[at].starts_with("- {printed.request(fact)}")
  }
}

fn Printed.asks_for_relation(self, gift: Gift) -> Bool {
  @sections.documents.has(
    "- The gift to {gift.to} on {gift.date} (a record of the transfer, and proof of how they're related)"
  )
}

test "proof of a relation is asked for just where it excuses an undocumented gift" (world: World) {
  printed = Printed(world)
  for each in printed.found.gifts {
    is_excused = each.gift.relation is :partner and each.treatment is not :before_review_period
    expect printed.asks_for_relation(each.gift) == (is_excused and not each.gift.documented)
  }
}

test "no forecast rests on a recipient's relation that nobody has to prove" (world: World) {
  printed = Printed(world)
  var provable = copy printed.family
  for edit gift in provable.gifts {
    if not gift.documented and not printed.asks_for_relation(gift) { gift.relation = :unrelated }
  }

  expect outlooks(two_years(world.rules(), provable)) == outlooks(printed.found)
}
