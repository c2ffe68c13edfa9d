import ./samples { asset, day, gift, plain_family, resident }
import ./shares { CoOwner }

test "he has only one home" {
  var family = plain_family()
  family.assets = [asset(:home, 1), asset(:other_property, 1)]
  family.check()
  family.assets.push(Asset { ..asset(:home, 1), name: "Cottage" })
  expect family.check() fails :second_home("Cottage")
}

test "he isn't his own co-owner, however his name is typed" {
  joint = Joint { his_parts: 1, co_owners: [CoOwner { name: each("Arthur", " arthur"), parts: 1 }] }
  family = Family { ..plain_family(), assets: [Asset { ..asset(:savings, 1), joint }] }
  expect family.check() fails :own_co_owner("savings")
}

test "what has happened is dated in the first month or before it" {
  date = each("2027-01-31", "2027-02-01")
  var family = plain_family()
  match each(0..5) {
    0 => family.gifts.push(gift(date, 1))
    1 => family.household.push(resident(:grandchild, date))
    2 => family.assets.push(Asset { ..asset(:savings, 1), acquired: day(date) })
    3 => family.home_care.started = day(date)
    else => family.residential_care.started = day(date)
  }

  if date == "2027-01-31" {
    family.check()
  } else {
    expect family.check() fails :in_the_future(_, _)
  }
}

test "a file reads back, unless it leaves out the gifts" {
  text = json.encode(plain_family())
  expect json.decode_strict<Family>(text) == plain_family()
  expect json.decode_strict<Family>(text.replace(`"gifts":[],`, "")) fails json.Error { .. }
}
