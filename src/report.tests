import time { Date }
import ./estimate
import ./family { Gift }
import ./samples { day, month, plain_family, plain_rules }

test "every gift is printed, whatever the rules make of it" (rules: Rules, drawn: List<Gift>) {
  var family = Family { ..plain_family(), first_month: month("9999-12") }
  for at, gift in drawn { family.gifts.push(Gift { ..gift, to: "recipient-{at}-" }) }

  found = estimate.of(rules, family, family.first_month) catch e {
    expect e is estimate.Problem(:amounts_too_large)
    expect drawn.sum(gift => i128(gift.value.units)) + 400_000 > Int.max_value()
    return
  }

  rows = text(rules, family, found).lines().map(row => "{row}")
  for gift in family.gifts {
    expect rows.any(
      row => row.starts_with("{gift.date}  {gift.to}") and row.contains(amount(gift.value))
    )
  }
}

test "the report says so when nothing needs documents" {
  var family = plain_family()
  family.home_care.documented = true
  family.residential_care.documented = true
  found = estimate.of(plain_rules(), family, family.first_month)
  expect text(plain_rules(), family, found).ends_with("FACTS THAT NEED DOCUMENTS\nNone.\n")
}

// Moves the date into the hundred years before 9998.
fn made_recent(date: Date) -> Date {
  years = 9898 + date.year % 100 - date.year
  date.plus_months(12 * years) else panic("that's within the calendar")
}

// It starts late in the calendar, so that few of the drawn dates are refused as being in the
// future. A drawn move or birth would nearly always be too early, so it tries others too.
test "any entries are refused or reported, and never panic" (rules: Rules, drawn: Family) {
  var family = Family { ..drawn, first_month: month("9998-01") }
  family.planned_move = each(drawn.planned_move, none, day("9998-07-10"), day("9999-12-31"))
  for edit asset in family.assets {
    asset.acquired = asset.acquired else family.first_month.first_day()
  }

  if each(false, true) {
    for edit resident in family.household {
      resident.born = made_recent(resident.born)
      resident.moves_out = resident.moves_out.map(date => max(date, resident.born))
    }
  }

  found = estimate.of(rules, family, month("9999-12")) catch _ { return }
  expect text(rules, family, found, is_monthly: true).contains("9999-12")
}
