// Whole forecasts for a parent who moves from home care to residential care.
import ./changes { Arrival }
import ./estimate { Estimate, Outlook }
import ./examples {
  estimate_for, example_family, example_report, example_rules, pensioner, row_in, usual_end,
}
import ./exemptions { Exemption, Occupant }
import ./family { Asset, Family, Gift, Resident }
import ./forecast { Month }
import ./report
import ./rules { Rules }
import ./samples { asset, day, gift, month, resident }
import ./sections { ForecastSection, rows_of, sections_for }
import ./standing { is_exempt }
import ./worlds { World, two_years }

fn with_move(family: Family, rules: Rules = example_rules(), through: Str = usual_end) -> Outlook {
  estimate_for(family, rules, through).with_move else panic("the family plans no move")
}

// He has savings of 30,000 and a house of 120,000.
fn moving_on(date: Str) -> Family {
  Family {
    ..pensioner(),
    assets: [
      Asset { ..asset(:savings, 30_000), name: "Savings" },
      Asset { ..asset(:home, 120_000), name: "House" },
    ],
    planned_move: day(date),
  }
}

// He has only the house, and a gift keeps him from help.
fn after_gift() -> Family {
  var family = moving_on("2027-06-01")
  family.assets.retain(each => each.kind is :home)
  family.gifts = [Gift { ..gift("2023-09-15", 30_000), to: "Ben" }]
  family
}

fn Outlook.changed_in(self) -> List<Text> { @changes.map(change => "{@months[change.at].month}") }

test "a move later in a month is first charged in the next" {
  outlook = with_move(moving_on("2028-04-10"))
  expect outlook.setting_in(month("2028-04")) == :home_care
  expect row_in(outlook, "2028-04").funding.he_pays == 644.23
  expect outlook.setting_in(month("2028-05")) == :residential_care
  expect row_in(outlook, "2028-05").funding.he_pays == 1499.90
  expect outlook.changed_in() == ["2027-09", "2028-08", "2031-07"]
}

test "a move on the first of a month is charged in it, and one on the second isn't" {
  first = with_move(moving_on("2028-04-01"))
  expect first.setting_in(month("2028-04")) == :residential_care
  expect row_in(first, "2028-04").counted_assets == 21_871.11
  expect row_in(first, "2028-04").funding.he_pays == 1504.23
  expect first.standings[1] == :temporarily_exempt(day("2028-06-24"))
  expect first.changed_in() == ["2027-09", "2028-07", "2031-06"]

  second = with_move(moving_on("2028-04-02"))
  expect second.setting_in(month("2028-04")) == :home_care
  expect second.standings[1] == :temporarily_exempt(day("2028-06-25"))
  expect second.changed_in() == first.changed_in()
}

test "the house's status follows the move, even beyond the last month" {
  outlook = with_move(moving_on("2028-04-10"), through: each("2046-12", "2028-04", "2027-01"))
  expect outlook.standings == [:counted, :temporarily_exempt(day("2028-07-03"))]
}

test "his debt carries over, and his gift keeps its date" {
  outlook = with_move(after_gift())
  expect row_in(outlook, "2027-05").owed == 4450
  expect row_in(outlook, "2027-06").shortfall == 3430 and row_in(outlook, "2027-06").owed == 7880
  expect outlook.standings == [:temporarily_exempt(day("2027-08-24"))]
  expect row_in(outlook, "2027-10").counted_assets == 101_830
  expect row_in(outlook, "2028-09").counted_gifts == 30_000
  expect row_in(outlook, "2028-10").counted_gifts == 0
  expect outlook.changed_in()[0] == "2029-09"
  expect row_in(outlook, "2029-09").funding.band is :partial_help
  expect row_in(outlook, "2029-09").counted_assets == 22_940
}

test "a move in the calendar's last month is never charged" {
  family = Family { ..moving_on("9999-12-02"), first_month: month("9999-11") }
  outlook = with_move(family, through: "9999-12")
  expect outlook.months.map(row => outlook.setting_in(row.month)) == [:home_care, :home_care]
  expect outlook.standings[1] == :exempt
}

test "his arrival is found even if the band stays, once the forecast reaches it" {
  family = moving_on("2028-04-10")
  expect with_move(family, through: "2028-05").arrival == Arrival { at: 16, causes: [] }
  expect with_move(family, through: "2028-04").arrival is none
  expect with_move(moving_on("2027-01-02")).arrival?.at == 1
}

// At the move, the house and an empty policy start to count, the car stops, and a gift drops out.
fn all_at_once() -> (Family, Rules) {
  var rules = example_rules(), family = moving_on("2028-04-10")
  rules.home_care.exemptions.push(Exemption { name: "Policy", kind: :life_insurance })
  rules.residential_care.exemptions = [Exemption { name: "Car", kind: :vehicle }]
  family.assets += [asset(:vehicle, 500), asset(:life_insurance, 0)]
  family.gifts = [gift("2023-04-30", 100), gift("2023-04-30", 300)]
  (family, rules)
}

test "the causes at the move are what starts to count, what stops and gifts, but not spending" {
  (family, rules) = all_at_once()
  outlook = with_move(family, rules)
  arrival = outlook.arrival else panic("the forecast reaches the move")
  expect arrival.causes
    == [:exemption_ended(3, day("2028-04-10")), :exemption_began(1), :gift_left_review(1)]
  expect outlook.changes.first_where(change => change.at == arrival.at)?.causes == arrival.causes
}

fn move_section(
  family: Family,
  rules: Rules = example_rules(),
  through: Str = usual_end,
) -> ForecastSection {
  sections_for(family, rules, through).with_move else panic("the family plans no move")
}

test "the report shows help lost and regained after the move" {
  printed = move_section(moving_on("2028-04-10"))
  expect printed.heading == "WITH THE MOVE ON 2028-04-10"
  expect printed.summary == [
    "With the move on 2028-04-10: self-funded in 2027-01.",
    "Help starts in 2027-09.",
    "Help STOPS in 2028-08.",
    "Help starts in 2031-07.",
    "When the forecast ends in 2046-12, he gets partial help.",
  ]
  expect rows_of(printed.standings) == [
    "Savings | counted",
    "House | temporarily exempt, counts from 2028-07-03 | He lives there, ends 2028-04-10",
    "First 12 weeks, starts 2028-04-10, ends 2028-07-03",
  ]
  expect rows_of(printed.changes) == [
    "2027-01 | self-funded | 30,000.00 | 0.00 | 1,400.00 | 0.00 | his capital is over the limit",
    "2027-09 | partial help | 22,880.00 | 0.00 | 661.55 | 738.45 | his assets have run down",
    "2028-05 | partial help | 21,736.88 | 0.00 | 1,499.90 | 3,300.10 | he moves to residential care on 2028-04-10",
    "2028-08 | self-funded | 141,351.51 | 0.00 | 4,800.00 | 0.00 | House counts from 2028-07-03; his capital is over the limit",
    "2031-07 | partial help | 21,301.51 | 0.00 | 1,495.57 | 3,304.43 | his assets have run down",
    "From 2029-02, he'd have to sell or borrow against House.",
  ]

  shorter = move_section(moving_on("2028-04-10"), through: "2028-04")
  expect rows_of(shorter.standings) == rows_of(printed.standings)
    and rows_of(shorter.changes) == rows_of(printed.changes)[..2]
}

test "the move's row is the first month that starts on or after it" {
  date = each("2028-04-01", "2028-04-02", "2027-01-02")
  rows = rows_of(move_section(moving_on(date)).changes).filter(row => row.contains("he moves"))
  expect rows.map(row => row[..7]) == [
    match date {
      "2028-04-01" => "2028-04"
      "2028-04-02" => "2028-05"
      else => "2027-02"
    },
  ]
}

test "with no first weeks, the house counts from the move" {
  var rules = example_rules()
  rules.residential_care.exemptions.retain(rule => rule.name != "First 12 weeks")
  printed = move_section(moving_on("2028-04-10"), rules)
  expect rows_of(printed.standings)[1..]
    == ["House | temporarily exempt, counts from 2028-04-10 | He lives there, ends 2028-04-10"]
  expect rows_of(printed.changes)[2]
    == "2028-05 | self-funded | 141,736.88 | 0.00 | 4,800.00 | 0.00 | he moves to residential care on 2028-04-10; House counts from 2028-04-10; his capital is over the limit"
  expect printed.summary[3] == "Help starts in 2031-04."
}

test "the move's row gives its causes in order" {
  (family, rules) = all_at_once()
  expect rows_of(move_section(family, rules).changes).any(
    row => row.ends_with(
      " | 0.00 | he moves to residential care on 2028-04-10; House counts from 2028-04-10; vehicle has become exempt; the gift to Ann has left the review period; his capital is over the limit"
    )
  )
}

test "the summary follows his debt across the move" {
  expect move_section(after_gift()).summary.last_items(2) == [
    "He falls behind in 2027-01, and owes as much as 14,740.00 (in 2027-08).",
    "He has paid it all by the end of 2027-09.",
  ]
}

test "the move can stop his help by an income limit" {
  var family = Family { ..moving_on("2027-07-01"), assets: [asset(:savings, 10_000)] }
  family.income[0].monthly = 5200
  family.home_care.monthly_fees = 6000
  printed = move_section(family)
  expect with_move(family).months[..6].all(row => row.funding.he_pays == 4210)
  expect printed.summary[1] == "Help STOPS in 2027-07."
  expect rows_of(printed.changes)[..2] == [
    "2027-01 | maximum help | 10,000.00 | 0.00 | 4,210.00 | 1,790.00",
    "2027-07 | self-funded | 10,000.00 | 0.00 | 4,800.00 | 0.00 | he moves to residential care on 2027-07-01; his income is over the limit",
  ]
}

fn example_moving() -> Family {
  Family { ..example_family(), planned_move: day("2029-03-15") }
}

test "each exemption is listed with its days in this forecast, unless it has none" {
  printed = move_section(example_moving())
  expect rows_of(printed.standings)[2..] == [
    "Injury award | temporarily exempt, counts from 2027-05-20 | First year of an award, ends 2027-05-20",
    "Funeral plan | exempt | Prepaid funeral, ends 2029-03-15",
    "Prepaid funeral, starts 2029-03-15",
    "Family home | temporarily exempt, counts from 2029-06-07 | He lives there, ends 2029-03-15",
    "First 12 weeks, starts 2029-03-15, ends 2029-06-07",
    "Older relative at home (Cara), starts 2036-02-03",
  ]

  starts: List<Text> = [
    "2027-01 | self-funded",
    "2028-05 | partial help",
    "2029-04 | partial help | 21,248.83",
    "2029-07 | self-funded | 104,218.45",
    "2031-07 | partial help | 21,898.45",
    "2036-03 | maximum help",
    "From 2030-01, he'd have to sell or borrow against Family home.",
    "From 2036-03, Family home is exempt only if he borrowed against it.",
  ]
  rows = rows_of(printed.changes)
  expect rows.size == starts.size
  for at, start in starts { expect rows[at].starts_with(start) }
}

// Leaves out the text from `first` up to `next`.
fn without(text: Str, first: Str, next: Str) -> Text {
  (before, rest) = text.cut_text(first)
  after = rest?.cut_text(next).1 else panic("the text has both, in that order")
  "{before}{next}{after}"
}

test "the rest of the example's report stays as it is" {
  family = example_moving()
  text = report.text(example_rules(), family, estimate_for(family))
  expect without(without(text, "With the move", "His share of"), "WITH THE MOVE", "FACTS THAT")
    == example_report
}

test "a resident's papers are asked for if only the move makes them matter" {
  var rules = example_rules(), family = moving_on("2028-04-10")
  rules.residential_care.exemptions.push(Exemption {
    name: "Relative's first year",
    kind: :home,
    after_care_starts: :months(12),
    lived_in_by: Occupant { relations: [:other_relative], min_age: 60 },
  })

  family.household = [Resident { ..resident(:other_relative, "1968-06-01"), name: "Dee" }]

  printed = move_section(family, rules)
  expect rows_of(printed.standings)[1]
    .starts_with("House | temporarily exempt, counts from 2029-04-10")
  expect rows_of(printed.standings).last()
    == "Relative's first year (Dee), starts 2028-06-01, ends 2029-04-10"
  expect printed.summary[2] == "Help STOPS in 2029-05."

  staying = estimate_for(Family { ..family, planned_move: none }, rules).undocumented
  expect not staying.has(:residence(0)) and not staying.has(:age(0))
  expect estimate_for(family, rules).undocumented.filter(fact => not staying.has(fact))
    == [:residence(0), :age(0)]
}

// Keeps of each holding's grounds only whether they cover the month's first day.
fn as_judged(row: Month) -> (Month, List<Bool>) {
  var bare = copy row
  for edit holding in bare.wealth.holdings { holding.grounds = [] }
  (bare, row.wealth.holdings.map(holding => is_exempt(holding.grounds, row.month.first_day())))
}

test "until the move it's the home care forecast, and he arrives with the same" (world: World) {
  family = world.family()
  date = family.planned_move else return
  found = two_years(world.rules(), family)
  moving = found.with_move else panic("he plans a move")
  for at, row in moving.months {
    staying = found.home_care.months[at]
    if row.month.first_day() >= date {
      expect as_judged(row).0.wealth == as_judged(staying).0.wealth
      break
    }

    expect as_judged(row) == as_judged(staying)
  }
}

test "a move changes no other forecast, and takes no fact off the list" (world: World) {
  family = world.family()
  found = two_years(world.rules(), family)
  staying = two_years(world.rules(), Family { ..family, planned_move: none })
  expect Estimate { ..found, with_move: none, undocumented: staying.undocumented } == staying
  expect found.undocumented.filter(fact => staying.undocumented.has(fact)).size
    == staying.undocumented.size
}
