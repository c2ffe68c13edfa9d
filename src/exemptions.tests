import ./samples { asset, day, resident }
import ./standing { Standing, classify }

fn while_lived_in(occupant: Occupant) -> Exemption {
  Exemption { name: "occupied", kind: :home, lived_in_by: occupant }
}

const first_weeks = Exemption { name: "first weeks", kind: :home, after_care_starts: :weeks(12) }
const partner = while_lived_in(Occupant { relations: [:partner] })
const older_child = while_lived_in(Occupant { relations: [:child], min_age: 60 })

// Care starts on the first day of 2027.
fn standing_of(owned: Asset, rules: [Exemption], household: [Resident], today: Str) -> Standing {
  facts = Circumstances { household, care_start: day("2027-01-01") }
  classify(grounds(rules, owned, facts), day(today))
}

fn home(rules: [Exemption], household: [Resident], today: Str = "2027-01-01") -> Standing {
  standing_of(asset(:home, 1), rules, household, today)
}

test "a rule covers only its own kind of asset" {
  rules = [Exemption { name: "home", kind: :home }]
  expect home(rules, []) == :exempt
  expect standing_of(asset(:other_property, 1), rules, [], "2027-01-01") == :counted
}

test "an empty home is exempt for the first weeks of care" {
  expect home([first_weeks, partner], []) == :temporarily_exempt(day("2027-03-26"))
  expect home([first_weeks, partner], [], "2027-03-26") == :counted
}

test "a partner exempts the home until moving out, and a lodger doesn't" {
  wife = resident(:partner, "1950-01-01")
  expect home([partner], [resident(:unrelated, "1950-01-01")]) == :counted
  expect home([partner], [wife]) == :exempt
  expect home([partner], [Resident { ..wife, moves_out: day("2028-05-10") }])
    == :temporarily_exempt(day("2028-05-10"))
}

test "age limits turn on the birthday" {
  minor = while_lived_in(Occupant { relations: [:grandchild], under_age: 18 })
  expect home([minor], [resident(:grandchild, "2012-06-15")])
    == :temporarily_exempt(day("2030-06-15"))
  expect home([older_child], [resident(:child, "1968-06-15")], "2028-06-14") == :counted
  expect home([older_child], [resident(:child, "1968-06-15")], "2028-06-15") == :exempt
}

test "a baby exempts the home only once it's born" {
  minor = while_lived_in(Occupant { relations: [:grandchild], under_age: 18 })
  baby = resident(:grandchild, "2027-01-25")
  expect home([minor], [baby], "2027-01-24") == :counted
  expect home([minor], [baby], "2027-01-25") == :temporarily_exempt(day("2045-01-25"))
}

test "someone born on 29 February has their birthday on the 28th, except in a leap year" {
  leapling = resident(:child, "2012-02-29")
  under_18 = while_lived_in(Occupant { relations: [:child], under_age: 18 })
  under_16 = while_lived_in(Occupant { relations: [:child], under_age: 16 })
  expect home([under_18], [leapling]) == :temporarily_exempt(day("2030-02-28"))
  expect home([under_16], [leapling]) == :temporarily_exempt(day("2028-02-29"))

  adult = while_lived_in(Occupant { relations: [:child], min_age: 18 })
  expect home([adult], [leapling], "2030-02-27") == :counted
  expect home([adult], [leapling], "2030-02-28") == :exempt
}

test "a period of months that ends in a shorter month ends on its last day" {
  expect Period.months(6).end(day("2026-08-31")) == day("2027-02-28")
  expect Period.months(6).end(day("2027-08-30")) == day("2028-02-29")
  expect Period.months(1).end(day("2027-03-31")) == day("2027-04-30")

  // A short month on the way doesn't move the end.
  expect Period.months(2).end(day("2027-01-31")) == day("2027-03-31")
}

test "a period of weeks counts 29 February" {
  expect Period.weeks(1).end(day("2027-02-22")) == day("2027-03-01")
  expect Period.weeks(1).end(day("2028-02-22")) == day("2028-02-29")
}

test "a child who turns 60 in the first weeks keeps the home exempt" {
  expect home([first_weeks, older_child], [resident(:child, "1967-03-26")]) == :exempt
  expect home([first_weeks, older_child], [resident(:child, "1967-03-27")])
    == :temporarily_exempt(day("2027-03-26"))
}

test "one person has to meet every condition" {
  rule = while_lived_in(Occupant { relations: [:child], disabled: true, carer: true })
  child = resident(:child, "1980-01-01")
  expect home([rule], [Resident { ..child, disabled: true }, Resident { ..child, carer: true }])
    == :counted
  expect home([rule], [Resident { ..child, disabled: true, carer: true }]) == :exempt
}

test "a period after acquiring needs the date" {
  rule = Exemption { name: "first year", kind: :compensation, after_acquiring: :months(12) }
  award = asset(:compensation, 1)
  expect standing_of(award, [rule], [], "2027-01-01") fails NoAcquiredDate { .. }
  expect standing_of(Asset { ..award, acquired: day("2026-08-31") }, [rule], [], "2027-01-01")
    == :temporarily_exempt(day("2027-08-31"))
}

test "a period that outlasts the calendar never ends" {
  period: Period = each(:weeks(4_000_000_000), :months(4_000_000_000))
  expect home([Exemption { ..first_weeks, after_care_starts: period }], []) == :exempt
}

test "any occupant that the rules can ask for is someone who could exist" (occupant: Occupant) {
  person = Resident { ..resident(occupant.relations[0], "2027-01-01"), disabled: true, carer: true }
  facts = Circumstances { household: [person], care_start: person.born }
  found = grounds([while_lived_in(occupant)], asset(:home, 1), facts)
  expect found.any(ground => ground.is_live(person.born))
}

fn with_ages(ages: Str) -> Occupant? {
  json.try_decode<Exemption>(
    `{"name": "", "kind": "home", "lived_in_by": {"relations": ["child"], ` + ages + `}}`
  )?.lived_in_by
}

test "a range of ages has to hold at least one year" {
  expect with_ages(each(`"under_age": 0`, `"min_age": 18, "under_age": 18`)) is none
  expect with_ages(each(`"under_age": 1`, `"min_age": 17, "under_age": 18`)) is not none
}
