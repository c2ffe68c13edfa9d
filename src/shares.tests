fn joint(his_parts: HisParts, others: [Parts]) -> Joint {
  Joint { his_parts, co_owners: others.map(parts => CoOwner { name: "Ann", parts }) }
}

test "an odd cent goes to whoever lost most by rounding, and in a tie to him" {
  expect joint(1, [1, 1]).divide(100) == Shares { his: 33.34, co_owners: [33.33, 33.33] }
  expect joint(1, [2]).divide(1) == Shares { his: 0.33, co_owners: [0.67] }
}

test "he has no share of an account that he only signs for" {
  expect joint(0, [1, 1]).divide(0.01) == Shares { his: 0, co_owners: [0.01, 0] }
}

test "equal parts replace the stated ones" {
  expect joint(0, [7]).with_equal_parts().divide(10) == Shares { his: 5, co_owners: [5] }
}

test "the shares of any value add up to it" (owners: Joint, value: Amount) {
  shares = owners.divide(value)
  expect shares.his + shares.co_owners.sum() == value
}
