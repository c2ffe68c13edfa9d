import ./samples { asset, day, gift, plain_family, resident }

test "he has only one home" {
  var family = plain_family()
  family.assets = [asset(:home, 1), asset(:other_property, 1)]
  family.check_facts()
  family.assets.push(Asset { ..asset(:home, 1), name: "Cottage" })
  expect family.check_facts() fails :second_home("Cottage")
}

test "he isn't his own co-owner, however his name is typed" {
  joint = Joint { his_parts: 1, co_owners: [CoOwner { name: each("Arthur", " arthur"), parts: 1 }] }
  family = Family { ..plain_family(), assets: [Asset { ..asset(:savings, 1), joint }] }
  expect family.check_facts() fails :own_co_owner("savings")
}

table Person | spellings: [Str; 3] {
  parent     | ["Arthur", "ARTHUR", "arthur "]
  ann        | ["Ann", "ann", " Ann"]
  ann_smith  | ["Ann Smith", "ann smith", "Ann Smith "]
  zoe        | ["Zo\u{eb}", "Zoe\u{308}", "ZO\u{cb}"]
}

type Spelling = Int where 0 <= it <= 2

data Listed { person: Person, spelling: Spelling }

test "owners are accepted just when each asset lists each person once" (drawn: List<List<Listed>>) {
  var family = plain_family(), is_once_each = true
  for listed in drawn {
    if listed.is_empty() { continue }
    co_owners = listed.map(each => CoOwner { name: each.person.spellings[each.spelling], parts: 1 })
    family.assets.push(Asset { ..asset(:savings, 1), joint: Joint { his_parts: 1, co_owners } })

    var people = Set.of(listed.map(each => each.person))
    people.add(:parent)
    if people.size < 1 + listed.size { is_once_each = false }
  }

  if is_once_each {
    expect family.check_facts() succeeds
  } else {
    expect family.check_facts() fails _
  }
}

test "one person may co-own several assets" {
  joint = Joint { his_parts: 1, co_owners: [CoOwner { name: "Ann", parts: 1 }] }
  assets = [Asset { ..asset(:savings, 1), joint }, Asset { ..asset(:home, 1), joint }]
  expect Family { ..plain_family(), assets }.check_facts() succeeds
}

test "what has happened is dated in the first month or before it" {
  date = each("2027-01-31", "2027-02-01")
  var family = plain_family()
  match each(0..5) {
    0 => family.gifts.push(gift(date, 1))
    1 => family.household.push(resident(:grandchild, date))
    2 => family.assets.push(Asset { ..asset(:savings, 1), acquired: day(date) })
    3 => family.home_care.started = day(date)
    else => family.residential_care.started = day(date)
  }

  if date == "2027-01-31" {
    family.check_facts()
  } else {
    expect family.check_facts() fails :in_the_future(_, _)
  }
}

test "a file reads back, unless it leaves out the gifts" {
  text = json.encode(plain_family())
  expect json.decode_strict<Family>(text) == plain_family()
  expect json.decode_strict<Family>(text.replace(`"gifts":[],`, "")) fails json.Error { .. }
}
