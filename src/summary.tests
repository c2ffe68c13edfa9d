// Examples of what the summary has to say.
import ./examples { example_family }
import ./family { Asset, Family, Gift, Income }
import ./money { Amount }
import ./rules { Rules }
import ./samples { day, gift, plain_rules, saver }
import ./sections { sections_for }
import ./shares { CoOwner, HisParts, Joint, Parts }

fn home_care_summary(rules: Rules, savings: Amount, pension: Amount) -> List<Text> {
  sections_for(saver(savings, pension), rules, "2027-12").home_care.summary
}

test "the summary says when income, and not capital, rules him out" {
  var rules = plain_rules()
  expect home_care_summary(rules, 0, 1000) == [
    "In home care: self-funded in 2027-01.",
    "When the forecast ends in 2027-12, he gets no help, as his own contribution covers the fees.",
  ]

  rules.home_care.means_test.income_limit = 500
  expect home_care_summary(rules, 0, 600)[1].ends_with("as his income is over the limit.")
}

test "help that keeps starting and stopping is summed up" {
  var rules = plain_rules()
  rules.home_care.means_test.income_allowance = 500
  expect home_care_summary(rules, 20_000, 500) == [
    "In home care: partial help in 2027-01.",
    "Help STOPS in 2027-02.",
    "Help starts in 2027-03.",
    "Help STOPS in 2027-04.",
    "Help starts in 2027-05.",
    "It starts or stops 7 more times.",
    "The longest stop begins in 2027-02, and lasts 1 month.",
    "When the forecast ends in 2027-12, he gets no help, as his capital is over the limit.",
  ]
}

fn owned(his_parts: HisParts, ann: Parts, ben: Parts, cara: Parts) -> Joint {
  Joint {
    his_parts,
    co_owners: [
      CoOwner { name: "Ann", parts: ann },
      CoOwner { name: "Ben", parts: ben },
      CoOwner { name: "Cara", parts: cara },
    ],
  }
}

fn with_only_account(joint: Joint) -> Family {
  account = Asset { name: "Account", kind: :savings, value: 40_000, joint }
  Family { ..example_family(), assets: [account], gifts: [] }
}

test "the summary warns that papers would raise his share" {
  lines = sections_for(with_only_account(owned(97, 1, 1, 1))).summary
  expect lines.filter(row => not row.starts_with(" ")) == [
    "In home care: maximum help in 2027-01.",
    "In residential care: maximum help in 2027-01.",
    "His share of Account is taken as 10,000.00 until documented. With papers it's 38,800.00, so help may come later or be less.",
  ]
  expect lines[lines.size - 1].starts_with("His share")
}

test "the summary says nothing of a share that papers wouldn't change" {
  joint = each(Joint { ..owned(97, 1, 1, 1), documented: true }, owned(2, 1, 2, 3))
  expect not sections_for(with_only_account(joint)).summary.any(row => row.contains("His share"))
}

test "his share with papers is given even for the largest parts" {
  most = Int.max_value()
  expect sections_for(with_only_account(owned(most, most, 1, 1))).summary
    .any(row => row.contains("With papers it's 20,000.00"))
}

test "a share gets its line if papers would change it by a cent, or to nothing" {
  thirds = Joint {
    his_parts: 3333,
    co_owners: [CoOwner { name: "Ann", parts: 3333 }, CoOwner { name: "Ben", parts: 3334 }],
  }

  all_hers = Joint { his_parts: 0, co_owners: [CoOwner { name: "Cara", parts: 1 }] }
  assets = [
    Asset { name: "Bond", kind: :savings, value: 100, joint: thirds },
    Asset { name: "Signer", kind: :savings, value: 9000, joint: all_hers },
  ]
  expect sections_for(Family { ..example_family(), assets, gifts: [] }).summary.last_items(2) == [
    "His share of Bond is taken as 33.34 until documented. With papers it's 33.33, so help may come sooner, and the rest isn't his to spend.",
    "His share of Signer is taken as 4,500.00 until documented. With papers it's 0.00, so help may come sooner, and the rest isn't his to spend.",
  ]
}

// The means test ignores his earnings, so he saves them, and his capital hovers at the limit.
fn hovering() -> Family {
  var family = Family { ..example_family(), gifts: [] }
  family.assets = [family.assets[0], Asset { name: "Savings", kind: :savings, value: 23_000 }]
  family.income[1] = Income { name: "Earnings", kind: :earnings, monthly: 1100 }
  family
}

// Returns the line that follows each "It starts or stops…".
fn after_more_turns(lines: [Text]) -> List<Text> {
  var found = List<Text>()
  for at, row in lines {
    if row.starts_with("  It starts or stops") { found.push(lines[at + 1]) }
  }

  found
}

test "the summary gives the longest stop, and the earliest of those that tie" {
  lines = sections_for(hovering()).summary
  expect lines.has("  It starts or stops 94 more times.")
  expect after_more_turns(lines) == [
    "  The longest stop begins in 2027-02, and lasts 3 months.",
    "  The longest stop begins in 2028-09, and lasts 29 months.",
  ]
}

test "only the part of a stop that's inside the forecast is counted" {
  expect after_more_turns(sections_for(hovering(), through: "2029-12").summary).last()
    == "  The longest stop begins in 2028-09, and lasts until the forecast ends."
  expect after_more_turns(sections_for(hovering(), through: "2028-06").summary).last()
    == "  The longest stop begins in 2027-02, and lasts 1 month."
}

test "a summary that lists every turn doesn't single out a stop" {
  lines = sections_for(hovering(), through: "2027-08").summary
  expect lines.count(row => row.starts_with("  Help ")) == 2 * 4
  expect not lines.any(row => row.contains("longest stop"))
}

// Cara turns 60 after he has drawn on the home, which makes it exempt again from 2029-07.
fn with_older_cara() -> Family {
  var family = example_family()
  family.household[0].born = day("1969-06-03")
  family
}

fn borrowing_from(start: Str) -> Text {
  "  From {start}, his help assumes that he borrowed against Family home. If it was sold, help may come later or be less."
}

test "each forecast's summary says if its help rests on borrowing" {
  lines = sections_for(Family { ..with_older_cara(), planned_move: day("2027-03-01") }).summary
  expect lines.count(row => row.contains("borrowed")) == 2
  expect lines.join("\n").contains("\n{borrowing_from("2029-07")}\nWith the move on 2027-03-01:")
  expect lines.join("\n").contains("\n{borrowing_from("2029-07")}\nHis share of Joint account")
}

test "the line on borrowing waits until he gets help, and comes before the debt" {
  var family = with_older_cara()
  family.gifts.push(Gift { ..gift("2026-06-10", 30_000), to: "Ben" })
  expect sections_for(family).summary
    .join("\n")
    .contains("\n{borrowing_from("2031-07")}\n  He falls behind in 2027-11")
  expect not sections_for(family, through: "2030-12").summary.any(row => row.contains("borrowed"))
  expect sections_for(family, through: each("2046-12", "2030-12")).residential_care.changes.any(
    row => row.starts_with("From 2029-07, Family home is exempt only if he borrowed against it.")
  )
}
