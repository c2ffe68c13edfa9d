// The files in examples/, and whole forecasts under their rules.
import json
import ./estimate { Estimate, Outlook }
import ./family { Care, Family, Income }
import ./forecast { Month }
import ./rules { Rules }
import ./samples { month, plain_family }

pub const rules_json: Str = embed "../examples/rules.json"
pub const family_json: Str = embed "../examples/family.json"
pub const example_report: Str = embed "../examples/report.txt"

// The last month of the example's report.
pub const usual_end = "2046-12"

pub fn example_rules() -> Rules { json.decode_strict<Rules>(rules_json) }

pub fn example_family() -> Family { json.decode_strict<Family>(family_json) }

// He has the example's income and costs, but owns nothing and lives alone.
pub fn pensioner() -> Family {
  Family {
    ..plain_family(),
    income: [Income { name: "Pension", kind: :pension, monthly: 1500 }],
    home_care: Care { monthly_fees: 1400, monthly_living_costs: 990 },
    residential_care: Care { monthly_fees: 4800, monthly_living_costs: 130 },
  }
}

pub fn estimate_for(
  family: Family,
  rules: Rules = example_rules(),
  through: Str = usual_end,
) -> Estimate {
  estimate.of(rules, family, month(through))
}

pub fn row_in(outlook: Outlook, text: Str) -> read Month {
  outlook.months.first_where(row => row.month == month(text)) else panic("not in the forecast")
}

pub fn first_help(outlook: Outlook) -> read Month {
  outlook.months.first_where(row => row.funding.help > 0) else panic("he never gets help")
}
