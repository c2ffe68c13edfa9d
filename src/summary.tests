// What the summary has to say, for a family that reads no further.
import ./examples { estimate_for, example_family, example_rules, usual_end }
import ./family { Asset, Family, Gift, Income }
import ./report
import ./samples { day, gift }
import ./shares { CoOwner, HisParts, Joint, Parts }

fn printed(family: Family, through: Str) -> Text {
  report.text(example_rules(), family, estimate_for(family, through: through))
}

// Returns the lines between the heading and "Each month is judged…".
fn summary(family: Family, through: Str = usual_end) -> List<Text> {
  text = printed(family, through)
  lines = text.split_text("\n\n").map(section => section.lines().map(row => "{row}"))[1]
  expect lines[0] == "SUMMARY" and lines[lines.size - 1].starts_with("Each month is judged")
  copy lines[1..lines.size - 1]
}

fn owned(his_parts: HisParts, ann: Parts, ben: Parts, cara: Parts) -> Joint {
  Joint {
    his_parts,
    co_owners: [
      CoOwner { name: "Ann", parts: ann },
      CoOwner { name: "Ben", parts: ben },
      CoOwner { name: "Cara", parts: cara },
    ],
  }
}

fn with_only_account(joint: Joint) -> Family {
  account = Asset { name: "Account", kind: :savings, value: 40_000, joint }
  Family { ..example_family(), assets: [account], gifts: [] }
}

test "the summary warns that papers would raise his share" {
  lines = summary(with_only_account(owned(97, 1, 1, 1)))
  expect lines.filter(row => not row.starts_with(" ")) == [
    "In home care: maximum help in 2027-01.",
    "In residential care: maximum help in 2027-01.",
    "His share of Account is taken as 10,000.00 until documented. With papers it's 38,800.00, so help may come later or be less.",
  ]
  expect lines[lines.size - 1].starts_with("His share")
}

test "the summary says nothing of a share that papers wouldn't change" {
  joint = each(Joint { ..owned(97, 1, 1, 1), documented: true }, owned(2, 1, 2, 3))
  expect not summary(with_only_account(joint)).any(row => row.contains("His share"))
}

test "his share with papers is given even for the largest parts" {
  most = Int.max_value()
  expect summary(with_only_account(owned(most, most, 1, 1)))
    .any(row => row.contains("With papers it's 20,000.00"))
}

// The means test ignores his earnings, so he saves them, and his capital hovers at the limit.
fn hovering() -> Family {
  var family = Family { ..example_family(), gifts: [] }
  family.assets = [family.assets[0], Asset { name: "Savings", kind: :savings, value: 23_000 }]
  family.income[1] = Income { name: "Earnings", kind: :earnings, monthly: 1100 }
  family
}

// Returns the line that follows each "It starts or stops…".
fn after_more_turns(lines: [Text]) -> List<Text> {
  var found = List<Text>()
  for at, row in lines {
    if row.starts_with("  It starts or stops") { found.push(lines[at + 1]) }
  }

  found
}

test "the summary gives the longest stop, and the earliest of those that tie" {
  lines = summary(hovering())
  expect lines.has("  It starts or stops 94 more times.")
  expect after_more_turns(lines) == [
    "  The longest stop begins in 2027-02, and lasts 3 months.",
    "  The longest stop begins in 2028-09, and lasts 29 months.",
  ]
}

test "only the part of a stop that's inside the forecast is counted" {
  expect after_more_turns(summary(hovering(), "2029-12")).last()
    == "  The longest stop begins in 2028-09, and lasts until the forecast ends."
  expect after_more_turns(summary(hovering(), "2028-06")).last()
    == "  The longest stop begins in 2027-02, and lasts 1 month."
}

test "a summary that lists every turn doesn't single out a stop" {
  lines = summary(hovering(), "2027-08")
  expect lines.count(row => row.starts_with("  Help ")) == 2 * 4
  expect not lines.any(row => row.contains("longest stop"))
}

// Cara turns 60 after he has drawn on the home, which makes it exempt again from 2029-07.
fn with_older_cara() -> Family {
  var family = example_family()
  family.household[0].born = day("1969-06-03")
  family
}

fn borrowing_from(start: Str) -> Text {
  "  From {start}, his help assumes that he borrowed against Family home. If it was sold, help may come later or be less."
}

test "each forecast's summary says if its help rests on borrowing" {
  lines = summary(Family { ..with_older_cara(), planned_move: day("2027-03-01") })
  expect lines.count(row => row.contains("borrowed")) == 2
  expect lines.join("\n").contains("\n{borrowing_from("2029-07")}\nWith the move on 2027-03-01:")
  expect lines.join("\n").contains("\n{borrowing_from("2029-07")}\nHis share of Joint account")
}

test "the line on borrowing waits until he gets help, and comes before the debt" {
  var family = with_older_cara()
  family.gifts.push(Gift { ..gift("2026-06-10", 30_000), to: "Ben" })
  expect summary(family)
    .join("\n")
    .contains("\n{borrowing_from("2031-07")}\n  He falls behind in 2027-11")
  expect not summary(family, "2030-12").any(row => row.contains("borrowed"))
  expect printed(family, each("2046-12", "2030-12"))
    .contains("\nFrom 2029-07, Family home is exempt only if he borrowed against it.")
}
