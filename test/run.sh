#!/bin/sh
# Runs the built program, $PROGRAM, on a very large family and on the longest forecast.
set -eu

means_test='{"lower_limit": 10000, "upper_limit": 20000, "income_allowance": 0}'
cat > rules.json <<END
{
  "name": "Plain rules",
  "gifts": {"review_months": 60},
  "home_care": {"means_test": $means_test, "exemptions": []},
  "residential_care": {
    "means_test": $means_test,
    "exemptions": [{"name": "First year", "kind": "savings", "after_care_starts": {"months": 12}}]
  }
}
END

# Prints $1 copies of $2, with commas between them.
copies() {
  awk -v count="$1" -v item="$2" 'BEGIN { for (i = 1; i <= count; i++) print (i > 1 ? "," : "") item }'
}

# Writes a family with $1 joint accounts, of which he owns 100 each, and $1 gifts of 1. His living
# costs are $2, or nothing, and he moves on $3 if that's given.
write_family() {
  joint='{"his_parts": 1, "co_owners": [{"name": "Ann", "parts": 2}]}'
  care='{"monthly_fees": 10000, "monthly_living_costs": '"${2:-0}"'}'
  move=${3:+'"planned_move": "'$3'",'}
  cat > family.json <<END
{
  $move
  "parent": "Arthur",
  "first_month": "2027-01",
  "assets": [$(copies "$1" '{"name": "Account", "kind": "savings", "value": 300, "joint": '"$joint}")],
  "gifts": [$(copies "$1" '{"to": "Ben", "relation": "child", "date": "2026-01-01", "value": 1}')],
  "income": [],
  "household": [],
  "home_care": $care,
  "residential_care": $care
}
END
}

expect_count() {
  found=$(grep -c -- "$2" out) || true
  [ "$found" = "$1" ] || { echo "expected $1 lines with '$2', but found $found"; exit 1; }
}

# He has 1,000,000, and spends 10,000 a month until 20,000 is left. That takes 98 months, which in
# residential care come after a year's exemption.
write_family 10000
"$PROGRAM" rules.json family.json > out
expect_count 1 'Help starts in 2035-03'
expect_count 1 'Help STOPS in 2028-01'
expect_count 1 'Help starts in 2036-03'
expect_count 10000 'Ben  *1.00  counted'

# Gifts inside the review period are all listed, and older ones are summed up.
"$PROGRAM" rules.json family.json --latest-gifts 1 > short
cmp out short
sed 's/2026-01-01/2016-01-01/' family.json > old_gifts.json
"$PROGRAM" rules.json old_gifts.json --latest-gifts 9999 > out
expect_count 9999 'Ben  *1.00  before the review period'
expect_count 1 '^And 1 earlier gift, worth 1.00 in all.$'
"$PROGRAM" rules.json old_gifts.json --latest-gifts 1 > out
expect_count 1 'Ben  *1.00  before the review period'
expect_count 1 '^And 9,999 earlier gifts, worth 9,999.00 in all.$'

write_family 20
"$PROGRAM" rules.json family.json --through 9999-12 --monthly > out
expect_count 2 '^9999-12  maximum help'

# His 2,000 pays the living costs for 20 of the 95,676 months, and he owes the rest.
write_family 20 100
"$PROGRAM" rules.json family.json --through 9999-12 --monthly > out
expect_count 2 '^9999-12  maximum help.* 9,565,600.00$'
expect_count 2 'he still owes 9,565,600.00'

# He has spent 240,000 when he moves, and the year's exemption then puts off the rest.
write_family 10000 0 2029-01-01
"$PROGRAM" rules.json family.json > out
expect_count 1 'Help starts in 2029-01'
expect_count 1 'Help STOPS in 2030-01'
expect_count 2 'Help starts in 2036-03'
expect_count 10000 'First year, starts 2029-01-01, ends 2030-01-01'

# As cars that are taken to be half his, each gets a line in the summary. His 240,000 before the move
# has used up 1,600 of them, and his living costs part of one more, which is then exempt.
write_family 10000 1 2029-01-01
sed 's/"savings"/"vehicle"/' family.json > cars.json
sed 's/"savings"/"vehicle"/; s/"gifts"/"equal_shares_unless_documented": ["vehicle"], &/' \
  rules.json > presuming.json
"$PROGRAM" presuming.json cars.json > out
expect_count 10000 "^His share of Account is taken as 150.00 until documented. With papers it's 100.00"
expect_count 1 '^  From 2029-01, his help assumes that he borrowed against Account'

write_family 20 100 6000-06-15
"$PROGRAM" rules.json family.json --through 9999-12 --monthly > out
expect_count 1 '^6000-07  maximum help.* he moves to residential care on 6000-06-15$'
expect_count 3 '^9999-12  maximum help.* 9,565,600.00$'

code=0
"$PROGRAM" rules.json missing.json > out 2>&1 || code=$?
[ "$code" = 1 ]
expect_count 1 'no such file or folder'

# A report that couldn't be written mustn't look like a success.
if [ -w /dev/full ]; then
  code=0
  "$PROGRAM" rules.json family.json > /dev/full 2> out || code=$?
  [ "$code" = 3 ]
  expect_count 1 'the output is incomplete'
fi
