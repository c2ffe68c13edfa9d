import ./samples { gift, month }

const rules = GiftRules { review_months: 60, small_gift_limit: 250, excused_recipients: [:partner] }

fn treated(given: Gift) -> Treatment { rules.treatment(given, month("2027-01")) }

test "the review period includes the day that it reaches back to" {
  expect treated(gift("2021-12-31", 5000)) == :before_review_period
  expect treated(gift("2022-01-01", 5000)) == :counted
  expect treated(gift("2027-01-31", 5000)) == :counted
}

test "a small gift, or one to an excused relation, doesn't count" {
  expect treated(gift("2026-01-01", 250)) == :small
  expect treated(gift("2026-01-01", 250.01)) == :counted
  expect treated(Gift { ..gift("2026-01-01", 5000), relation: :partner }) == :excused_recipient
}

test "small gifts to one person don't add up" {
  expect rules.counted_total(List.filled(100, gift("2026-01-01", 250)), month("2027-01")) == 0
}

test "a gift counts until it leaves the review period" {
  gifts = [gift("2024-03-15", 5000), gift("2026-01-01", 100), gift("2025-01-01", 700)]
  expect rules.leaves_review(gifts[0]) == month("2029-04")
  expect rules.counted_total(gifts, month("2029-03")) == 5700
  expect rules.counted_total(gifts, month("2029-04")) == 700
}

test "gifts that don't count are still listed" {
  reviewed = rules.review([gift("2026-01-01", 0), gift("1990-01-01", 9000)], month("2027-01"))
  expect reviewed.map(each => each.treatment) == [:small, :before_review_period]
}

test "a review period can outlast the calendar" {
  forever = GiftRules { review_months: 4_000_000_000 }
  expect forever.leaves_review(gift("0001-01-01", 1)) is none
  expect forever.treatment(gift("0001-01-01", 1), month("9999-12")) == :counted
}
