// The GIFTS section as it's printed, for the example family with other gifts.
import ./examples { example_family }
import ./family { Family, Gift }
import ./money { Amount }
import ./samples { gift }
import ./sections { sections_for }

fn given(to: Str, date: Str, value: Amount) -> Gift { Gift { ..gift(date, value), to } }

fn gift_lines(gifts: List<Gift>, count: GiftCount) -> List<Text> {
  sections_for(Family { ..example_family(), gifts }, through: "2027-01", latest_gifts: count).gifts
}

test "with no gifts, there's nothing to sum up" { expect gift_lines([], 1) == ["None."] }

test "the latest gifts keep their order, and a tie goes to the one entered later" {
  gifts: List<Gift> = [
    given("Ann", "2018-03-01", 500),
    given("Ben", "2025-06-10", 4000),
    given("Cara", "2020-12-25", 100.25),
    given("Eli", "2020-12-25", 75.50),
    given("Ann", "2016-01-05", 1200),
  ]
  expect gift_lines(gifts, 2) == [
    "Date        To      Value  Treatment",
    "2025-06-10  Ben  4,000.00  counted, and drops out in 2030-07",
    "2020-12-25  Eli     75.50  before the review period",
    "And 3 earlier gifts, worth 1,800.25 in all.",
  ]
  expect gift_lines(gifts, 3) == [
    "Date        To       Value  Treatment",
    "2025-06-10  Ben   4,000.00  counted, and drops out in 2030-07",
    "2020-12-25  Cara    100.25  before the review period",
    "2020-12-25  Eli      75.50  before the review period",
    "And 2 earlier gifts, worth 1,700.00 in all.",
  ]
  expect gift_lines(gifts, 4) == [
    "Date        To       Value  Treatment",
    "2018-03-01  Ann     500.00  before the review period",
    "2025-06-10  Ben   4,000.00  counted, and drops out in 2030-07",
    "2020-12-25  Cara    100.25  before the review period",
    "2020-12-25  Eli      75.50  before the review period",
    "And 1 earlier gift, worth 1,200.00 in all.",
  ]
}

test "twelve Christmases are shortened, but not to less than the review period" {
  var gifts = List<Gift>()
  for year in 2015..=2026 { gifts.push(given("Eli", "{year}-12-25", 100)) }
  heading: Text = "Date        To    Value  Treatment"
  var recent = List<Text>()
  for year in 2022..=2026 {
    recent.push("{year}-12-25  Eli  100.00  in the review period, but too small to count")
  }

  expect gift_lines(gifts, 6)
    == [heading, "2021-12-25  Eli  100.00  before the review period"]
      + recent
      + ["And 6 earlier gifts, worth 600.00 in all."]
  expect gift_lines(gifts, each(1..=5))
    == [heading] + recent + ["And 7 earlier gifts, worth 700.00 in all."]
}

test "a gift on the review period's first day is listed, and one on the day before isn't" {
  gifts: List<Gift> = [
    Gift { ..given("Ann", "2022-01-01", 900), relation: :partner },
    given("Ben", "2021-12-31", 0),
    given("Eli", "2027-01-31", 100),
  ]
  expect gift_lines(gifts, 1) == [
    "Date        To    Value  Treatment",
    "2022-01-01  Ann  900.00  in the review period, but the rules excuse gifts to this relation",
    "2027-01-31  Eli  100.00  in the review period, but too small to count",
    "And 1 earlier gift, worth 0.00 in all.",
  ]
}
