// What a family enters about their parent. Wherever a fact has a `documented` flag, it says that
// the family already has the papers for it.
part family_checks, family_faults

import json { Json }
import time { Date, YearMonth }
import unicode
import ./money { Amount }
import ./shares { CoOwner, Joint }

pub table Setting  | title: Str {
  home_care        | "home care"
  residential_care | "residential care"
}

// Money that's at hand is spent before anything is sold, and the home is sold last.
pub table Liquidity | spending_order: Int {
  at_hand           | 1
  needs_sale        | 2
  last_resort       | 3
}

pub table AssetKind | liquidity: Liquidity {
  savings           | :at_hand
  investments       | :at_hand
  compensation      | :at_hand
  pension_fund      | :needs_sale
  life_insurance    | :needs_sale
  funeral_plan      | :needs_sale
  vehicle           | :needs_sale
  belongings        | :needs_sale
  business          | :needs_sale
  other_property    | :needs_sale
  other             | :needs_sale
  home              | :last_resort
}

pub type IncomeKind = pension | earnings | rent | benefit | disability_benefit | other

// How someone is related to the parent.
pub type Relation = partner | child | grandchild | sibling | other_relative | charity | unrelated

pub data Asset {
  name: Text,
  kind: AssetKind,
  value: Amount,  // of the whole asset, less any loan that's secured on it
  joint: Joint? = none,
  acquired: Date? = none,
  documented: Bool = false,
}

pub data Gift { to: Text, relation: Relation, date: Date, value: Amount, documented: Bool = false }

pub data Income { name: Text, kind: IncomeKind, monthly: Amount, documented: Bool = false }

// Someone other than the parent who lives in his home.
pub data Resident {
  name: Text,
  relation: Relation,
  born: Date,
  disabled: Bool = false,
  carer: Bool = false,
  moves_out: Date? = none,
  documented: Bool = false,
}

// What one setting would cost him.
pub data Care {
  monthly_fees: Amount,
  monthly_living_costs: Amount,
  started: Date? = none,  // if he's in this setting already
  documented: Bool = false,
}

// No list has a default, so that a forgotten one isn't taken for "there are none".
pub data Family {
  parent: Text,
  first_month: YearMonth,
  assets: List<Asset>,
  gifts: List<Gift>,
  income: List<Income>,
  household: List<Resident>,
  home_care: Care,
  residential_care: Care,
  planned_move: Date? = none,  // his first day in residential care
}

pub Family is Json

pub fn Family.care(self, setting: Setting) -> read Care {
  match setting {
    :home_care => @home_care
    :residential_care => @residential_care
  }
}

// Care that hasn't started is forecast as if it started with the first month.
pub fn Family.care_start(self, setting: Setting) -> Date {
  @care(setting).started else @first_month.first_day()
}
