import ./samples { day }

// An empty text leaves that end open.
fn ground(from: Str, until: Str) -> Ground {
  Ground { rule: "rule", from: Date.parse(from), until: Date.parse(until) }
}

fn on_new_year(grounds: [Ground]) -> Standing { classify(grounds, day("2027-01-01")) }

test "an asset counts unless a ground covers today" {
  expect on_new_year([]) == :counted
  expect on_new_year([ground("", "2027-01-01")]) == :counted
  expect on_new_year([ground("2027-01-02", "")]) == :counted
  expect on_new_year([ground("2027-01-01", "")]) == :exempt
}

test "grounds that meet run on, in whatever order they're listed" {
  expect on_new_year([ground("2027-03-01", ""), ground("", "2027-03-01")]) == :exempt
  expect on_new_year([ground("", "2027-03-01"), ground("", "2027-09-01")])
    == :temporarily_exempt(day("2027-09-01"))
}

test "a gap of one day ends an exemption" {
  expect on_new_year([ground("", "2027-03-01"), ground("2027-03-02", "")])
    == :temporarily_exempt(day("2027-03-01"))
}
