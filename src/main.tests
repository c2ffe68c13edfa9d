// These tests run the real main on a simulated machine.
import server/scenarios { CommandResult, run_command, write_file }
import ./examples { example_report, family_json, rules_json }
import ./sections { cut_report, with_bars }

fn with_examples(scene: fn()) {
  files = [("rules", rules_json.bytes), ("family", family_json.bytes)]
  scenarios.run(main, autostart: false, files: files, scene)
}

// Runs the command with one piece of the example family replaced.
fn with_family(old_text: Str, new_text: Str, options: Str = "") -> CommandResult {
  expect family_json.contains(old_text)
  write_file("edited", family_json.replace(old_text, new_text))
  run_command("rules edited {options}")
}

fn with_rules(old_text: Str, new_text: Str) -> CommandResult {
  expect rules_json.contains(old_text)
  write_file("edited", rules_json.replace(old_text, new_text))
  run_command("edited family")
}

fn refusal(message: Str) -> CommandResult {
  CommandResult { exit_code: 1, stderr: "care-funding: {message}\n" }
}

test "the example's report" with scenarios {
  with_examples(() => {
    expect run_command("rules family") == CommandResult { stdout: example_report }
  })
}

test "a gift to an excused relation is still shown" with scenarios {
  with_examples(() => {
    expect with_family(`"Ben", "relation": "child"`, `"Ben", "relation": "partner"`).stdout
      .contains("2022-10-12  Ben   8,000.00  in the review period, but the rules excuse gifts")
  })
}

// Returns the requests for gifts' papers, when there's one more gift, to his partner.
fn requests_with_gift_to_meg(fields: Str) -> List<Text> {
  with_family("15000 }", `15000 }, {"to": "Meg", "relation": "partner", ` + fields + "}").stdout
    .lines()
    .map(row => "{row}")
    .filter(row => row.starts_with("- The gift"))
}

const example_gift_requests: List<Text> = [
  "- The gift to Ben on 2022-10-12 (a record of the transfer)",
  "- The gift to Eli on 2026-12-25 (a record of the transfer)",
]

test "a gift that's excused for its relation needs proof of that, even if small" with scenarios {
  with_examples(() => {
    request =
      "- The gift to Meg on 2026-10-12 (a record of the transfer, and proof of how they're related)"
    expect requests_with_gift_to_meg(`"date": "2026-10-12", "value": ` + each("100000", "200"))
      == example_gift_requests + [request]
  })
}

test "an excused gift needs nothing if it's documented, or too old to review" with scenarios {
  with_examples(() => {
    fields = each(`"date": "2026-10-12", "documented": true`, `"date": "2019-10-12"`)
    expect requests_with_gift_to_meg(fields + `, "value": 100000`) == example_gift_requests
  })
}

test "--monthly lists every month" with scenarios {
  with_examples(() => {
    output = run_command("rules family --monthly --through 2027-03").stdout
    rows = output.lines().filter(row => row.starts_with("2027-02")).map(row => "{row}")
    expect with_bars(rows) == [
      "2027-02 | self-funded | 31,110.00 | 8,000.00 | 1,400.00 | 0.00 | 0.00 | 0.00",
      "2027-02 | self-funded | 28,570.00 | 8,000.00 | 4,800.00 | 0.00 | 0.00 | 0.00",
    ]
  })
}

test "--monthly aligns every amount on the right" with scenarios {
  with_examples(() => {
    home_care = """
      Month    Band         Counted assets  Counted gifts   He pays  Help  Shortfall  Owed
      2027-01  self-funded       32,000.00       8,000.00  1,400.00  0.00       0.00  0.00
      """
    expect run_command("rules family --through 2027-01 --monthly").stdout
      .contains("\n\n{home_care}\n\nRESIDENTIAL CARE\n")
  })
}

test "the example family never owes anything" with scenarios {
  with_examples(() => {
    printed = cut_report(run_command("rules family --monthly").stdout, is_monthly: true)
    rows = printed.home_care.monthly[1..] + printed.residential_care.monthly[1..]
    expect rows.size == 2 * 240 and rows.all(row => row.ends_with(" 0.00"))
  })
}

test "the report warns of costs that he can't pay" with scenarios {
  with_examples(() => {
    // In residential care his 37,000 lasts for ten months, and the gift counts for one more.
    output = with_family(`"2022-10-12", "value": 8000`, `"2022-11-12", "value": 80000`).stdout
    expect output.contains(
      "In 1 month, his income and counted assets don't cover his costs. The first is 2027-11, by 730.00."
    )
  })
}

test "the report warns of a sale in the forecast's last month" with scenarios {
  with_examples(() => {
    warning = "From 2028-12, he'd have to sell or borrow against Family home."
    expect run_command("rules family --through 2028-12").stdout.contains(warning)
    expect not run_command("rules family --through 2028-11").stdout.contains("have to sell")
  })
}

test "the report warns that a home he drew on is exempt again only if he borrowed" with scenarios {
  with_examples(() => {
    warnings = """
      From 2028-12, he'd have to sell or borrow against Family home.
      From 2036-03, Family home is exempt only if he borrowed against it. If it was sold, what's left still counts.
      """
    expect run_command("rules family --through 2036-03").stdout.contains(warnings)
    expect not run_command("rules family --through 2036-02").stdout.contains("only if he borrowed")
  })
}

test "a name can't forge a line or drive the terminal" with scenarios {
  with_examples(() => {
    name = each("Arthur", "Family home", "Joint account", "Ben", "Eli", "Work pension")
    output = with_family(name, `x\nforged\u001b`).stdout
    expect output.contains("x\u{fffd}forged\u{fffd}") and not output.contains("\nforged")
  })
}

test "mistakes in the family's file are refused" with scenarios {
  with_examples(() => {
    expect with_family("26000", "-1") == refusal(`edited: "assets[1].value": must be at least 0`)
    expect with_family("26000", "0.001")
      == refusal(`edited: "assets[1].value": must have at most 2 digits after the point`)
    expect with_family("2022-10-12", "2027-02-01")
      == refusal("the gift to Ben is dated 2027-02-01, which is after first_month")
    expect with_family(`"funeral_plan"`, `"home"`)
      == refusal("Funeral plan is a second home, so its kind has to be other_property")
    expect with_family(`"Cara", "parts"`, `"Arthur", "parts"`)
      == refusal("he's listed as a co-owner of Joint account, but his share is his_parts")
    expect with_family(`, "acquired": "2026-05-20"`, "")
      == refusal(`Injury award needs an acquired date, for the rule "First year of an award"`)
    expect with_family("26000", "92233720368547758")
      == refusal("the amounts are too large to add up")
  })
}

test "a point never separates thousands" with scenarios {
  with_examples(() => {
    assets = cut_report(with_family("26000", "26.000").stdout).assets
    expect with_bars(assets).has("Savings | 26.00 | 26.00 | none")
  })
}

fn with_eli_leaving(date: Str) -> CommandResult {
  with_family(`"2010-08-14"`, `"2010-08-14", "moves_out": "` + date + `"`)
}

test "a resident can't move out before being born" with scenarios {
  with_examples(() => {
    for date in ["2003-09-01", "2010-08-13"] {
      expect with_eli_leaving(date)
        == refusal("Eli moves out on {date}, which is before being born on 2010-08-14")
    }

    expect with_eli_leaving("2010-08-14").exit_code == 0
  })
}

test "a resident can't have been born more than 120 years ago" with scenarios {
  with_examples(() => {
    for date in ["1876-02-03", "1906-12-31"] {
      expect with_family("1976-02-03", date) == refusal(
        "the birth of Cara is dated {date}, which is more than 120 years before first_month"
      )
    }

    expect with_family("1976-02-03", "1907-01-01").exit_code == 0
  })
}

// Runs the command with 60,000 in savings, of which he and two co-owners have a part each.
fn with_co_owners(first: Str, second: Str) -> CommandResult {
  owners = `[{"name": "` + first + `", "parts": 1}, {"name": "` + second + `", "parts": 1}]`
  with_family("26000", `60000, "joint": {"his_parts": 1, "co_owners": ` + owners + "}")
}

test "a co-owner who's listed twice is refused, and doesn't shrink his share" with scenarios {
  with_examples(() => {
    expect with_co_owners("Ann", "ann") == refusal("ann is listed twice as a co-owner of Savings")
    expect with_co_owners("Ann Smith", "Ann Jones").stdout
      .contains("60,000.00  20,000.00  Ann Smith 20,000.00, Ann Jones 20,000.00")
  })
}

// Runs the command with a planned move, and with home care that started on that day.
fn with_move(date: Str, started: Str = "2026-09-07") -> CommandResult {
  family = family_json.replace("2026-09-07", started)
  write_file("edited", family.replace(`"parent"`, `"planned_move": "` + date + `", "parent"`))
  run_command("rules edited")
}

test "a move is refused unless it's from home care, after the first day" with scenarios {
  with_examples(() => {
    for date in ["2027-01-01", "2026-12-31"] {
      expect with_move(date)
        == refusal("planned_move is {date}, which isn't after the first day of first_month")
    }

    expect with_move("2027-01-10", started: "2027-01-20")
      == refusal("planned_move is 2027-01-10, which is before home care started on 2027-01-20")
    expect with_family("130 }", `130, "started": "2026-11-02" }, "planned_move": "2028-04-10"`)
      == refusal("planned_move is 2028-04-10, but residential care already started on 2026-11-02")

    expect with_move("2027-01-02").exit_code == 0
    expect with_move("2027-01-20", started: "2027-01-20").exit_code == 0
    expect with_move("9999-12-31").exit_code == 0
  })
}

test "a mistake is reported before a bad move, and that before a bad last month" with scenarios {
  with_examples(() => {
    moving = family_json.replace(`"parent"`, `"planned_move": "2026-12-31", "parent"`)
    write_file("both", moving.replace(`"2010-08-14"`, `"2010-08-14", "moves_out": "2003-09-01"`))
    expect run_command("rules both --through 2026-12")
      == refusal("Eli moves out on 2003-09-01, which is before being born on 2010-08-14")

    write_file("moving", moving)
    expect run_command("rules moving --through 2026-12")
      == refusal("planned_move is 2026-12-31, which isn't after the first day of first_month")
  })
}

// Returns the report with these lines under the GIFTS heading, in place of those that it has.
fn with_gift_lines(report_text: Str, lines: Str, is_monthly: Bool = false) -> Text {
  whole = cut_report(report_text, is_monthly)
  expect whole.gifts_heading == "GIFTS (reviewed for 60 months before 2027-01)"
  report_text.replace(whole.gifts.join("\n"), lines)
}

const two_latest_gifts = """
  Date        To      Value  Treatment
  2022-10-12  Ben  8,000.00  counted, and drops out in 2027-11
  2026-12-25  Eli    200.00  in the review period, but too small to count
  And 1 earlier gift, worth 15,000.00 in all.
  """

test "--latest-gifts shortens the table of gifts, and changes nothing else" with scenarios {
  with_examples(() => {
    expect run_command("rules family --latest-gifts 2")
      == CommandResult { stdout: with_gift_lines(example_report, two_latest_gifts) }
  })
}

test "--latest-gifts never leaves out a gift that's inside the review period" with scenarios {
  with_examples(() => {
    expect run_command("rules family --latest-gifts 1")
      == CommandResult { stdout: with_gift_lines(example_report, two_latest_gifts) }
  })
}

test "--latest-gifts changes nothing if there are no more gifts than that" with scenarios {
  with_examples(() => {
    expect run_command("rules family --latest-gifts {each(3, 9999)}")
      == CommandResult { stdout: example_report }
  })
}

test "--latest-gifts works with the other options and a planned move" with scenarios {
  with_examples(() => {
    move = `"planned_move": "2029-03-15", "parent"`
    whole = with_family(`"parent"`, move, "--through 2031-12 --monthly").stdout
    expect whole.contains("WITH THE MOVE ON 2029-03-15") and whole.contains("2019-06-01  Ann")
    expect with_family(`"parent"`, move, "--through 2031-12 --monthly --latest-gifts 2")
      == CommandResult { stdout: with_gift_lines(whole, two_latest_gifts, is_monthly: true) }
  })
}

test "--latest-gifts takes only a whole number from 1 to 9999" with scenarios {
  with_examples(() => {
    ran = run_command("rules family --latest-gifts {each("0", "-1", "2.5", "10000", "ten", "")}")
    expect ran.exit_code == 2 and ran.stdout == ""
  })
}

test "mistakes in the rules are refused" with scenarios {
  with_examples(() => {
    expect with_rules("min_age", "minimum_age") == refusal(
      `edited: "residential_care.exemptions[2].lived_in_by": line 34: the name at column 61 isn't allowed here`
    )
    expect with_rules("14250", "23250.01")
      == refusal(`edited: "home_care.means_test": lower_limit is above upper_limit`)
    expect with_rules(`"for_each": 250`, `"for_each": 0`)
      == refusal(`edited: "home_care.means_test.tariff.for_each": must be more than 0`)
    expect with_rules(`"kind": "home"`, `"kind": "vehicle"`)
      == refusal(`edited: "residential_care.exemptions[1]": only a home can have lived_in_by`)
  })
}

test "\"60 or over, or under 18\" can't be entered as one rule" with scenarios {
  with_examples(() => {
    expect with_rules(`"min_age": 60`, `"min_age": 60, "under_age": 18`) == refusal(
      `edited: "residential_care.exemptions[2].lived_in_by": nobody can meet these ages, so give each range of ages its own exemption`
    )
  })
}

test "the command line" with scenarios {
  with_examples(() => {
    expect run_command("--help").stdout.contains("usage")
    expect run_command("rules").exit_code == 2
    expect run_command("rules family --through soon").exit_code == 2
    expect run_command("rules missing") == refusal(`"missing": no such file or folder`)
    expect run_command("rules family --through 2026-12")
      == refusal("the forecast would end before first_month")

    born_late = family_json.replace("1976-", "9948-").replace("2010-", "9982-")
    write_file("late", born_late.replace(`"2027-01"`, `"9999-06"`))
    expect run_command("rules late").exit_code == 0
  })
}
