// Uses the library as another program would, and so sees only what care_funding.stet shows.
import care_funding { Cause, Estimate, Family, Mistake, NoAcquiredDate, Problem, Rules, Setting }
import json
import time { Date, YearMonth }

// Another program couldn't import the helpers in src/, so this file reads the examples for itself.
const rules_json: Str = embed "../examples/rules.json"
const family_json: Str = embed "../examples/family.json"

fn example_rules() -> Rules { json.decode_strict<Rules>(rules_json) }

fn example_family() -> Family { json.decode_strict<Family>(family_json) }

// README.md has this function.
fn first_month_of_help(rules: Rules, family: Family, through: YearMonth) -> YearMonth? {
  months = care_funding.estimate(rules, family, through).residential_care.months
  months.first_where(row => row.funding.help > 0)?.month
}

test "another program can get an estimate, and tell why one is refused" {
  rules = example_rules()
  family = example_family()
  expect first_month_of_help(rules, family, YearMonth { year: 2027, month: 12 })
    == YearMonth { year: 2027, month: 8 }
  expect first_month_of_help(rules, family, YearMonth {
    year: 2026,
    month: 12,
  }) fails care_funding.Problem.ends_before_it_starts
}

// A program that names every case or failure stops compiling when one is added, so these do.
fn explain(rules: Rules, family: Family, through: YearMonth) -> Text {
  found = care_funding.estimate(rules, family, through) catch e {
    return match e {
      Mistake(:second_home(_) | :own_co_owner(_) | :repeated_co_owner(_, _)) => "assets"
      Mistake(:in_the_future(_, _)) | NoAcquiredDate(_) => "dates"
      Mistake(:born_too_long_ago(name, _) | :moves_out_before_birth(name, _, _)) => "{name}'s dates"
      Problem(:ends_before_it_starts | :amounts_too_large) => "limits"
    }
  }

  outlook = found.home_care
  "{direction(outlook.changes[0].causes[0])} {place(outlook.setting)}"
}

table direction(cause: Cause) -> Str {
  :exemption_ended(_, _) or :income_saved                      => "up"
  :exemption_began(_) or :gift_left_review(_) or :assets_spent => "down"
}

table place(setting: Setting) -> Str {
  :home_care        => "at home"
  :residential_care => "away"
}

test "a program that names every case and builds its own answers still works" {
  rules = example_rules()
  family = example_family()
  through = YearMonth { year: 2028, month: 12 }
  expect explain(rules, family, through) == "down at home"

  found = care_funding.estimate(rules, family, through)
  home = found.home_care
  expect found == Estimate {
    stakes: found.stakes,
    gifts: found.gifts,
    home_care: care_funding.Outlook {
      setting: :home_care,
      standings: home.standings,
      months: home.months,
      closing: home.closing,
      changes: home.changes,
    },
    residential_care: found.residential_care,
    undocumented: found.undocumented,
  }
}

test "the library refuses a resident's impossible dates" {
  rules = example_rules()
  var family = example_family()
  through = YearMonth { year: 2028, month: 12 }
  family.household[1].moves_out = Date.parse("2010-08-13")
  expect explain(rules, family, through) == "Eli's dates"

  family.household[0].born = Date { year: 1906, month: 12, day: 31 }
  expect explain(rules, family, through) == "Cara's dates"
}

test "only estimate_with_move refuses a move" {
  rules = example_rules()
  family = example_family()
  moving = Family { ..family, planned_move: Date.parse("2026-12-31") }
  through = YearMonth { year: 2028, month: 12 }
  expect care_funding.estimate(rules, moving, through)
    == care_funding.estimate(rules, family, through)
  expect care_funding.estimate_with_move(
    rules, moving, through,
  ) fails care_funding.BadMove.too_early(_)
}

test "another program can get the forecast with a move, and each month's setting" {
  rules = example_rules()
  family = Family { ..example_family(), planned_move: Date.parse("2027-02-10") }

  found = care_funding.estimate_with_move(rules, family, YearMonth { year: 2027, month: 3 })
  outlook = found.with_move else panic("the family plans a move")
  expect outlook.months.map(row => outlook.setting_in(row.month))
    == [:home_care, :home_care, :residential_care]
}

// This stops compiling if `check` can fail with anything but a Mistake.
fn check_without_move(family: Family) fails Mistake { family.check() }

test "another program can check a family and its move, each by itself" {
  var family = Family { ..example_family(), planned_move: Date.parse("2026-12-31") }
  expect check_without_move(family) succeeds

  family.household[1].moves_out = Date.parse("2010-08-13")
  expect check_without_move(family) fails Mistake.moves_out_before_birth(_, _, _)
  expect family.check_move() fails care_funding.BadMove.too_early(_)
}

test "a holding's grounds may cover no day, and is_live tells which matter" {
  family = Family { ..example_family(), planned_move: Date.parse("2029-03-15") }
  found = care_funding.estimate_with_move(example_rules(), family, family.first_month)
  outlook = found.with_move else panic("the family plans a move")
  home = outlook.closing.holdings.last() else panic("the home is spent last")
  today = family.first_month.first_day()
  expect home.grounds.filter(ground => not ground.is_live(today)).map(ground => ground.rule)
    == ["Child at home", "Child at home"]
}
