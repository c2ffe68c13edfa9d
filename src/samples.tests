// Plain values that the tests start from.
import time { Date, YearMonth }
import ./bands { MeansTest }
import ./exemptions { Exemption, Occupant }
import ./family { Asset, AssetKind, Care, Family, Gift, Income, Relation, Resident }
import ./gifts { GiftRules }
import ./money { Amount }
import ./rules { Rules, SettingRules }

pub fn day(text: Str) -> Date { Date.parse(text) else panic("not a date") }

pub fn month(text: Str) -> YearMonth { YearMonth.parse(text) else panic("not a month") }

pub fn asset(kind: AssetKind, value: Amount) -> Asset { Asset { name: kind.name, kind, value } }

pub fn gift(date: Str, value: Amount) -> Gift {
  Gift { to: "Ann", relation: :child, date: day(date), value }
}

pub fn resident(relation: Relation, born: Str) -> Resident {
  Resident { name: "Beth", relation, born: day(born) }
}

// He has nothing, and lives alone.
pub fn plain_family() -> Family {
  Family {
    parent: "Arthur",
    first_month: month("2027-01"),
    assets: [],
    gifts: [],
    income: [],
    household: [],
    home_care: Care { monthly_fees: 1000, monthly_living_costs: 0 },
    residential_care: Care { monthly_fees: 4000, monthly_living_costs: 0 },
  }
}

pub fn saver(savings: Amount, pension: Amount) -> Family {
  Family {
    ..plain_family(),
    assets: [asset(:savings, savings)],
    income: [Income { name: "Pension", kind: :pension, monthly: pension }],
  }
}

// The home is exempt in home care. In residential care it's exempt for the first three months,
// and while a partner, or a child of 60 or over, lives there.
pub fn plain_rules() -> Rules {
  means_test = MeansTest { lower_limit: 10_000, upper_limit: 20_000, income_allowance: 0 }
  home = Exemption { name: "Home", kind: :home }
  Rules {
    name: "Plain rules",
    gifts: GiftRules { review_months: 12 },
    home_care: SettingRules { means_test, exemptions: [home] },
    residential_care: SettingRules {
      means_test,
      exemptions: [
        Exemption { ..home, name: "First months", after_care_starts: :months(3) },
        Exemption { ..home, name: "Partner", lived_in_by: Occupant { relations: [:partner] } },
        Exemption {
          ..home,
          name: "Over 60",
          lived_in_by: Occupant { relations: [:child], min_age: 60 },
        },
      ],
    },
  }
}
