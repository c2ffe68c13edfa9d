import ./bands { Funding }
import ./exemptions { Occupant }
import ./family { Gift, Income, Resident }
import ./samples { asset, day, gift, plain_family, plain_rules, resident }
import ./shares { CoOwner, Joint }
import ./standing { Standing }
import ./worlds { World, outlooks, two_years }

// He owns a home, and everything is documented.
fn in_order() -> Family {
  var family = plain_family()
  family.assets = [Asset { ..asset(:home, 1), documented: true }]
  family.home_care.documented = true
  family.residential_care.documented = true
  family
}

fn facts(family: Family, rules: Rules = plain_rules()) -> List<Fact> {
  needed(rules, family, family.assets)
}

test "nothing is asked for twice, or once it's documented" {
  expect facts(in_order()) == []

  var rules = plain_rules()
  rules.home_care = rules.residential_care
  wife = resident(:partner, "1950-01-01")
  expect facts(Family { ..in_order(), household: [wife] }, rules) == [:residence(0)]
  expect facts(Family { ..in_order(), household: [Resident { ..wife, documented: true }] }) == []
}

test "an asset's value and its ownership are separate facts" {
  joint = Joint { his_parts: 1, co_owners: [CoOwner { name: "Ann", parts: 1 }] }
  var family = in_order()
  family.assets[0].joint = joint
  family.assets.push(Asset { ..asset(:savings, 1), joint: Joint { ..joint, documented: true } })
  expect facts(family) == [:ownership(0), :asset_value(1)]
}

test "an acquired date matters only if a rule uses it" {
  award = Asset { ..asset(:compensation, 1), acquired: day("2026-06-01") }
  family = Family { ..in_order(), assets: [award] }
  var rules = plain_rules()
  expect facts(family, rules) == [:asset_value(0)]

  rules.home_care.exemptions = [
    Exemption { name: "First year", kind: :compensation, after_acquiring: :months(12) },
  ]
  expect facts(family, rules) == [:asset_value(0), :acquired_date(0)]
}

test "every gift in the review period needs papers, even one that doesn't count" {
  documented = Gift { ..gift("2026-06-01", 9000), documented: true }
  gifts = [gift("2025-12-31", 9000), gift("2026-01-01", 0), documented]
  expect facts(Family { ..in_order(), gifts }) == [:gift(1)]
}

test "income, fees and the start of care need papers" {
  var family = in_order()
  family.income = [Income { name: "Pension", kind: :pension, monthly: 1 }]
  family.home_care.documented = false
  expect facts(family) == [:income(0), :fees(:home_care)]

  family.home_care.started = day("2026-06-01")
  expect facts(family) == [:income(0), :fees(:home_care), :care_start(:home_care)]
}

test "a resident needs papers only for an exemption that's in force or still to come" {
  household = [
    resident(:unrelated, "1950-01-01"),
    Resident { ..resident(:partner, "1950-01-01"), moves_out: day("2027-01-01") },
    Resident { ..resident(:child, "1970-01-01"), moves_out: day("2029-01-01") },
    resident(:child, "1970-01-01"),
  ]
  expect facts(Family { ..in_order(), household }) == [:residence(3), :age(3)]
}

test "a resident who has left by the move needs no papers for its first months" {
  // She's 60 after the first three months of 2027, and moves out before or after his move.
  var rules = plain_rules()
  rules.residential_care.exemptions[2].after_care_starts = :months(3)
  leaves = each("2027-09-01", "2027-09-02")
  household = [Resident { ..resident(:child, "1967-06-01"), moves_out: day(leaves) }]
  found = facts(Family { ..in_order(), household, planned_move: day("2027-09-01") }, rules)
  expect found.has(:residence(0)) == (leaves == "2027-09-02")
}

test "each condition that a resident meets is a fact" {
  var rules = plain_rules()
  occupant = Occupant { relations: [:child], disabled: true, carer: true }
  rules.home_care.exemptions[0].lived_in_by = occupant
  rules.residential_care.exemptions = []
  household = [Resident { ..resident(:child, "1980-01-01"), disabled: true, carer: true }]
  expect facts(Family { ..in_order(), household }, rules)
    == [:residence(0), :disability(0), :caring(0)]
}

fn answers(rules: Rules, family: Family) -> List<(List<Standing>, List<Funding>)> {
  outlooks(two_years(rules, family))
    .map(outlook => (outlook.standings, outlook.months.map(row => row.funding)))
}

test "an undocumented resident or gift that isn't asked about makes no difference" (world: World) {
  rules = world.rules()
  family = world.family()
  asked = two_years(rules, family).undocumented
  var backed = Family { ..family, gifts: [], household: [] }
  for at, each in family.gifts {
    if each.documented or asked.has(:gift(at)) { backed.gifts.push(each) }
  }

  for at, each in family.household {
    if not each.documented and not asked.has(:residence(at)) { continue }
    backed.household.push(Resident {
      ..each,
      disabled: each.disabled and (each.documented or asked.has(:disability(at))),
      carer: each.carer and (each.documented or asked.has(:caring(at))),
    })
  }

  expect answers(rules, backed) == answers(rules, family)
}
