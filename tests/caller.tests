// Uses the library as another program would, and so sees only what care_funding.stet shows.
import care_funding { Family, Rules }
import json
import time { YearMonth }

const example_rules: Str = embed "../examples/rules.json"
const example_family: Str = embed "../examples/family.json"

// README.md has this function.
fn first_month_of_help(rules: Rules, family: Family, through: YearMonth) -> YearMonth? {
  months = care_funding.estimate(rules, family, through).residential_care.months
  months.first_where(row => row.funding.help > 0)?.month
}

test "another program can get an estimate, and tell why one is refused" {
  rules = json.decode_strict<Rules>(example_rules)
  family = json.decode_strict<Family>(example_family)
  expect first_month_of_help(rules, family, YearMonth { year: 2027, month: 12 })
    == YearMonth { year: 2027, month: 8 }
  expect first_month_of_help(rules, family, YearMonth {
    year: 2026,
    month: 12,
  }) fails care_funding.Problem.ends_before_it_starts
}
