// Plain values that the tests start from.
import time { Date, YearMonth }
import ./family { Asset, AssetKind, Care, Family, Gift, Relation, Resident }
import ./money { Amount }

pub fn day(text: Str) -> Date { Date.parse(text) else panic("not a date") }

pub fn month(text: Str) -> YearMonth { YearMonth.parse(text) else panic("not a month") }

pub fn asset(kind: AssetKind, value: Amount) -> Asset { Asset { name: kind.name, kind, value } }

pub fn gift(date: Str, value: Amount) -> Gift {
  Gift { to: "Ann", relation: :child, date: day(date), value }
}

pub fn resident(relation: Relation, born: Str) -> Resident {
  Resident { name: "Beth", relation, born: day(born) }
}

// He has nothing, and lives alone.
pub fn plain_family() -> Family {
  Family {
    parent: "Arthur",
    first_month: month("2027-01"),
    assets: [],
    gifts: [],
    income: [],
    household: [],
    home_care: Care { monthly_fees: 1000, monthly_living_costs: 0 },
    residential_care: Care { monthly_fees: 4000, monthly_living_costs: 0 },
  }
}
