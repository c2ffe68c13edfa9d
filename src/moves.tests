// Whole forecasts for a parent who moves from home care to residential care.
import json
import ./changes { Arrival }
import ./estimate { Estimate, Outlook }
import ./exemptions { Exemption }
import ./family { Asset, Care, Family, Gift, Income }
import ./forecast { Month }
import ./rules { Rules }
import ./samples { asset, day, gift, month, plain_family }

const example_rules: Str = embed "../examples/rules.json"

fn county() -> Rules { json.decode_strict<Rules>(example_rules) }

fn forecast_for(family: Family, rules: Rules = county(), through: Str = "2046-12") -> Estimate {
  estimate.of(rules, family, month(through))
}

fn with_move(family: Family, rules: Rules = county(), through: Str = "2046-12") -> Outlook {
  forecast_for(family, rules, through).with_move else panic("the family plans no move")
}

// He has savings of 30,000 and a house of 120,000.
fn moving_on(date: Str) -> Family {
  Family {
    ..plain_family(),
    assets: [
      Asset { ..asset(:savings, 30_000), name: "Savings" },
      Asset { ..asset(:home, 120_000), name: "House" },
    ],
    income: [Income { name: "Pension", kind: :pension, monthly: 1500 }],
    home_care: Care { monthly_fees: 1400, monthly_living_costs: 990 },
    residential_care: Care { monthly_fees: 4800, monthly_living_costs: 130 },
    planned_move: day(date),
  }
}

// He has only the house, and a gift keeps him from help.
fn after_gift() -> Family {
  var family = moving_on("2027-06-01")
  family.assets.retain(each => each.kind is :home)
  family.gifts = [Gift { ..gift("2023-09-15", 30_000), to: "Ben" }]
  family
}

fn Outlook.row(self, text: Str) -> read Month {
  @months.first_where(row => row.month == month(text)) else panic("not in the forecast")
}

fn Outlook.changed_in(self) -> List<Text> { @changes.map(change => "{@months[change.at].month}") }

test "a move later in a month is first charged in the next" {
  outlook = with_move(moving_on("2028-04-10"))
  expect outlook.setting_in(month("2028-04")) == :home_care
  expect outlook.row("2028-04").funding.he_pays == 644.23
  expect outlook.setting_in(month("2028-05")) == :residential_care
  expect outlook.row("2028-05").funding.he_pays == 1499.90
  expect outlook.changed_in() == ["2027-09", "2028-08", "2031-07"]
}

test "a move on the first of a month is charged in it, and one on the second isn't" {
  first = with_move(moving_on("2028-04-01"))
  expect first.setting_in(month("2028-04")) == :residential_care
  expect first.row("2028-04").counted_assets == 21_871.11
  expect first.row("2028-04").funding.he_pays == 1504.23
  expect first.standings[1] == :temporarily_exempt(day("2028-06-24"))
  expect first.changed_in() == ["2027-09", "2028-07", "2031-06"]

  second = with_move(moving_on("2028-04-02"))
  expect second.setting_in(month("2028-04")) == :home_care
  expect second.standings[1] == :temporarily_exempt(day("2028-06-25"))
  expect second.changed_in() == first.changed_in()
}

test "the house's status follows the move, even beyond the last month" {
  outlook = with_move(moving_on("2028-04-10"), through: each("2046-12", "2028-04", "2027-01"))
  expect outlook.standings == [:counted, :temporarily_exempt(day("2028-07-03"))]
}

test "his debt carries over, and his gift keeps its date" {
  outlook = with_move(after_gift())
  expect outlook.row("2027-05").owed == 4450
  expect outlook.row("2027-06").shortfall == 3430 and outlook.row("2027-06").owed == 7880
  expect outlook.standings == [:temporarily_exempt(day("2027-08-24"))]
  expect outlook.row("2027-10").counted_assets == 101_830
  expect outlook.row("2028-09").counted_gifts == 30_000
  expect outlook.row("2028-10").counted_gifts == 0
  expect outlook.changed_in()[0] == "2029-09"
  expect outlook.row("2029-09").funding.band is :partial_help
  expect outlook.row("2029-09").counted_assets == 22_940
}

test "a move in the calendar's last month is never charged" {
  family = Family { ..moving_on("9999-12-02"), first_month: month("9999-11") }
  outlook = with_move(family, through: "9999-12")
  expect outlook.months.map(row => outlook.setting_in(row.month)) == [:home_care, :home_care]
  expect outlook.standings[1] == :exempt
}

test "his arrival is found even if the band stays, once the forecast reaches it" {
  family = moving_on("2028-04-10")
  expect with_move(family, through: "2028-05").arrival == Arrival { at: 16, causes: [] }
  expect with_move(family, through: "2028-04").arrival is none
  expect with_move(moving_on("2027-01-02")).arrival?.at == 1
}

// At the move, the house and an empty policy start to count, the car stops, and a gift drops out.
fn all_at_once() -> (Family, Rules) {
  var rules = county(), family = moving_on("2028-04-10")
  rules.home_care.exemptions.push(Exemption { name: "Policy", kind: :life_insurance })
  rules.residential_care.exemptions = [Exemption { name: "Car", kind: :vehicle }]
  family.assets += [asset(:vehicle, 500), asset(:life_insurance, 0)]
  family.gifts = [gift("2023-04-30", 100), gift("2023-04-30", 300)]
  (family, rules)
}

test "the causes at the move are what starts to count, what stops and gifts, but not spending" {
  (family, rules) = all_at_once()
  outlook = with_move(family, rules)
  arrival = outlook.arrival else panic("the forecast reaches the move")
  expect arrival.causes
    == [:exemption_ended(3, day("2028-04-10")), :exemption_began(1), :gift_left_review(1)]
  expect outlook.changes.first_where(change => change.at == arrival.at)?.causes == arrival.causes
}
