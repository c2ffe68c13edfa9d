// What a family enters about their parent. Wherever a fact has a `documented` flag, it says that
// the family already has the papers for it.
import json { Json }
import time { Date, YearMonth }
import unicode
import ./money { Amount }
import ./shares { CoOwner, Joint }

pub table Setting  | title: Str {
  home_care        | "home care"
  residential_care | "residential care"
}

// Money that's at hand is spent before anything is sold, and the home is sold last.
pub table Liquidity | spending_order: Int {
  at_hand           | 1
  needs_sale        | 2
  last_resort       | 3
}

pub table AssetKind | liquidity: Liquidity {
  savings           | :at_hand
  investments       | :at_hand
  compensation      | :at_hand
  pension_fund      | :needs_sale
  life_insurance    | :needs_sale
  funeral_plan      | :needs_sale
  vehicle           | :needs_sale
  belongings        | :needs_sale
  business          | :needs_sale
  other_property    | :needs_sale
  other             | :needs_sale
  home              | :last_resort
}

pub type IncomeKind = pension | earnings | rent | benefit | disability_benefit | other

// How someone is related to the parent.
pub type Relation = partner | child | grandchild | sibling | other_relative | charity | unrelated

pub data Asset {
  name: Text,
  kind: AssetKind,
  value: Amount,  // of the whole asset, less any loan that's secured on it
  joint: Joint? = none,
  acquired: Date? = none,
  documented: Bool = false,
}

pub data Gift { to: Text, relation: Relation, date: Date, value: Amount, documented: Bool = false }

pub data Income { name: Text, kind: IncomeKind, monthly: Amount, documented: Bool = false }

// A resident who would be older than this, in years, has a mistyped date of birth.
const max_age = 120

// Someone other than the parent who lives in his home.
pub data Resident {
  name: Text,
  relation: Relation,
  born: Date,
  disabled: Bool = false,
  carer: Bool = false,
  moves_out: Date? = none,
  documented: Bool = false,
}

// What one setting would cost him.
pub data Care {
  monthly_fees: Amount,
  monthly_living_costs: Amount,
  started: Date? = none,  // if he's in this setting already
  documented: Bool = false,
}

// No list has a default, so that a forgotten one isn't taken for "there are none".
pub data Family {
  parent: Text,
  first_month: YearMonth,
  assets: List<Asset>,
  gifts: List<Gift>,
  income: List<Income>,
  household: List<Resident>,
  home_care: Care,
  residential_care: Care,
  planned_move: Date? = none,  // his first day in residential care
}

pub Family is Json

// Each of these would make the estimate wrong without anyone noticing.
pub type Mistake =
  | second_home(asset: Text)
  | own_co_owner(asset: Text)
  | repeated_co_owner(asset: Text, name: Text)
  | in_the_future(what: Text, date: Date)
  | born_too_long_ago(name: Text, born: Date)
  | moves_out_before_birth(name: Text, moves_out: Date, born: Date)

Mistake is Shown {
  fn text(self) -> Text {
    match self {
      :second_home(asset) => "{asset} is a second home, so its kind has to be other_property"
      :own_co_owner(asset) => "he's listed as a co-owner of {asset}, but his share is his_parts"
      :repeated_co_owner(asset, name) => "{name} is listed twice as a co-owner of {asset}"
      :in_the_future(what, date) => "{what} is dated {date}, which is after first_month"
      :born_too_long_ago(name, born) =>
        "the birth of {name} is dated {born}, which is more than {max_age} years before first_month"
      :moves_out_before_birth(name, moves_out, born) =>
        "{name} moves out on {moves_out}, which is before being born on {born}"
    }
  }
}

// These aren't Mistakes, so that a caller who forecasts no move needn't handle them.
pub type BadMove =
  | too_early(date: Date)
  | before_home_care(date: Date, started: Date)
  | already_moved(date: Date, started: Date)

BadMove is Shown {
  fn text(self) -> Text {
    match self {
      :too_early(date) => "planned_move is {date}, which isn't after the first day of first_month"
      :before_home_care(date, started) =>
        "planned_move is {date}, which is before home care started on {started}"
      :already_moved(date, started) =>
        "planned_move is {date}, but residential care already started on {started}"
    }
  }
}

pub fn Family.care(self, setting: Setting) -> read Care {
  match setting {
    :home_care => @home_care
    :residential_care => @residential_care
  }
}

// Care that hasn't started is forecast as if it started with the first month.
pub fn Family.care_start(self, setting: Setting) -> Date {
  @care(setting).started else @first_month.first_day()
}

spec fn Family.is_future(self, date: Date?) -> Bool {
  date is some(day) and @first_month.last_day() < day
}

spec fn Family.shares_with_himself(self, asset: Asset) -> Bool {
  asset.joint is some(joint) and joint.co_owners.any(owner => @is_parent(owner.name))
}

// Says that no two co-owners have the same name, so that nobody gets a second share.
spec fn are_distinct(owners: [CoOwner]) -> Bool {
  every at, owner in owners {
    every earlier in 0..at {
      unicode.name_key(owners[earlier].name) != unicode.name_key(owner.name)
    }
  }
}

// Says that the resident was born no more than 120 years before the first month's first day, and
// doesn't move out before being born.
spec fn Family.is_possible(self, resident: Resident) -> Bool {
  born = resident.born
  (born.year + 120, born.month) >= (@first_month.year, @first_month.month)
    and if resident.moves_out is some(date) { born <= date }
}

pub spec fn Family.has_mistake(self) -> Bool {
  @assets.count(asset => asset.kind is :home) > 1
    or @assets.any(asset => @shares_with_himself(asset) or @is_future(asset.acquired))
    or @assets.any(asset => asset.joint is some(joint) and not are_distinct(joint.co_owners))
    or @gifts.any(gift => @is_future(gift.date))
    or @household.any(resident => @is_future(resident.born) or not @is_possible(resident))
    or @is_future(@home_care.started)
    or @is_future(@residential_care.started)
}

// Fails with the first mistake that it finds.
pub fn Family.check(self) fails Mistake {
  claim fails == @has_mistake()

  if @assets.filter(asset => asset.kind is :home) is [_, second, ..] {
    fail Mistake.second_home(second.name)
  }

  for asset in @assets {
    if asset.joint is some(joint) and joint.co_owners.any(owner => @is_parent(owner.name)) {
      fail Mistake.own_co_owner(asset.name)
    }

    if asset.joint is some(joint) and repeated_name(joint.co_owners) is some(name) {
      fail Mistake.repeated_co_owner(asset.name, name)
    }

    if asset.acquired is some(date) { @check_past("acquiring {asset.name}", date) }
  }

  for gift in @gifts { @check_past("the gift to {gift.to}", gift.date) }
  for resident in @household { @check_resident(resident) }
  for setting in Setting.all {
    @check_past("the start of {setting.title}", @care_start(setting))
  }
}

pub spec fn Family.has_bad_move(self) -> Bool {
  date = @planned_move else return false
  date <= @first_month.first_day()
    or (@home_care.started is some(started) and date < started)
    or @residential_care.started is not none
}

pub fn Family.check_move(self) fails BadMove {
  claim fails == @has_bad_move()

  date = @planned_move else return
  if date <= @first_month.first_day() { fail BadMove.too_early(date) }
  if @home_care.started is some(started) and date < started {
    fail BadMove.before_home_care(date, started)
  }

  if @residential_care.started is some(started) { fail BadMove.already_moved(date, started) }
}

fn Family.is_parent(self, name: Str) -> Bool { unicode.name_key(name) == unicode.name_key(@parent) }

fn repeated_name(owners: [CoOwner]) -> Text? {
  claim (result is none) == are_distinct(owners)

  var seen = Set<Text>()
  for owner in owners {
    if not seen.add(unicode.name_key(owner.name)) { return owner.name }
  }

  none
}

fn Family.check_past(self, what: Str, date: Date) {
  claim fails == @is_future(date)

  if date.year_month() > @first_month { fail Mistake.in_the_future(what, date) }
}

fn Family.check_resident(self, resident: Resident) {
  claim fails == (@is_future(resident.born) or not @is_possible(resident))

  @check_past("the birth of {resident.name}", resident.born)
  if resident.born.year_month().months_until(@first_month) > 12 * max_age {
    fail Mistake.born_too_long_ago(resident.name, resident.born)
  }

  if resident.moves_out is some(date) and date < resident.born {
    fail Mistake.moves_out_before_birth(resident.name, date, resident.born)
  }
}
