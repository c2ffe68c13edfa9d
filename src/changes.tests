import ./estimate
import ./family { Family, Income }
import ./samples { asset, day, gift, month, plain_family, plain_rules, resident }

// In residential care he spends 4,000 a month while he has more than 20,000.
fn in_residential_care(family: Family) -> List<Change> {
  estimate.of(plain_rules(), family, month("2029-12")).residential_care.changes
}

test "a band that never changes has no changes" { expect in_residential_care(plain_family()) == [] }

test "help starts, is taken away when the home counts, and comes back" {
  family = Family { ..plain_family(), assets: [asset(:home, 40_000), asset(:savings, 24_000)] }
  expect in_residential_care(family) == [
    Change { at: 1, from: :self_funded, to: :partial_help, causes: [:assets_spent] },
    Change {
      at: 3,
      from: :partial_help,
      to: :self_funded,
      causes: [:exemption_ended(1, day("2027-04-01"))],
    },
    Change { at: 13, from: :self_funded, to: :partial_help, causes: [:assets_spent] },
  ]
}

test "an exemption that begins later brings help" {
  var family = Family { ..plain_family(), assets: [asset(:home, 400_000)] }
  family.household = [resident(:child, "1968-01-01")]
  expect in_residential_care(family)[1] == Change {
    at: 12,
    from: :self_funded,
    to: :maximum_help,
    causes: [:exemption_began(0), :assets_spent],
  }
}

test "only the gift that left the review period is named" {
  gifts = [gift("2020-01-01", 900), gift("2026-12-01", 500), gift("2026-02-10", 30_000)]
  expect in_residential_care(Family { ..plain_family(), gifts })
    == [Change { at: 2, from: :self_funded, to: :maximum_help, causes: [:gift_left_review(2)] }]
}

test "saved income can lower his band" {
  var rules = plain_rules(), family = plain_family()
  rules.home_care.means_test.income_allowance = 500
  family.assets = [asset(:savings, 10_000)]
  family.income = [Income { name: "Pension", kind: :pension, monthly: 500 }]
  expect estimate.of(rules, family, month("2027-06")).home_care.changes
    == [Change { at: 1, from: :maximum_help, to: :partial_help, causes: [:income_saved] }]
}
