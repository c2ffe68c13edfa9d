// Rules and families for generated tests. Few kinds, small amounts and nearby dates make the rules
// meet often, and no world is refused.
import time { Date, YearMonth }
import ./bands { MeansTest, Tariff }
import ./estimate { Estimate, Outlook }
import ./exemptions { Exemption, Occupant, Period }
import ./family { Asset, AssetKind, Care, Family, Gift, Income, Resident }
import ./gifts { GiftRules }
import ./money { Money }
import ./rules { Rules, SettingRules }
import ./shares { CoOwner, Joint }

pub const forecast_months = 24

pub type Few = Int where 0 <= it <= 9
pub type Kind = savings | vehicle | home

// A day of one of ten months. One that the month doesn't have becomes its last.
pub data Day { months: Few, day: DayOfMonth }

pub table DayOfMonth | number: Int {
  first              | 1
  second             | 2
  twenty_eighth      | 28
  twenty_ninth       | 29
  thirtieth          | 30
  thirty_first       | 31
}

pub data DrawnJoint { his_parts: Few, first: Few, second: Few?, documented: Bool }

pub data DrawnAsset {
  kind: Kind,
  value: Few,
  odd_cents: Few,
  joint: DrawnJoint?,
  acquired: Day,
  documented: Bool,
}

pub data DrawnGift { date: Day, value: Few, to_partner: Bool, documented: Bool }

pub data DrawnResident {
  is_partner: Bool,
  disabled: Bool,
  carer: Bool,
  born: Day,
  moves_out: Day?,
  documented: Bool,
}

pub type Age = any_age | at_least_19 | at_least_20 | under_19 | under_20 | exactly_19
pub type Needs = anyone | partner | disabled | carer | disabled_carer
pub data DrawnOccupant { needs: Needs, age: Age }
pub type Length = weeks(Few) | months(Few)

pub data DrawnRule {
  kind: Kind,
  occupant: DrawnOccupant?,
  after_care_starts: Length?,
  after_acquiring: Length?,
}

pub data DrawnSetting {
  lower: Few,
  width: Few,
  tariff: Few?,
  allowance: Few,
  income_limit: Few?,
  ignores_benefit: Bool,
  exemptions: List<DrawnRule>,
  fees: Few,
  living_costs: Few,
  started: Day?,
  documented: Bool,
}

// A late one is 18 months later, which may be beyond the forecast.
pub data DrawnMove { day: Day, is_late: Bool }

pub data World {
  months_into_2027: Few,
  assets: List<DrawnAsset>,
  gifts: List<DrawnGift>,
  household: List<DrawnResident>,
  pension: Few,
  benefit: Few,
  review_months: Few,
  presumes_equal: Bool,
  home_care: DrawnSetting,
  residential_care: DrawnSetting,
  move: DrawnMove?,  // unless residential care has started
}

fn later(month: YearMonth, months: Int) -> YearMonth {
  month.plus_months(months) else panic("no world is near an end of the calendar")
}

fn DayOfMonth.of(self, month: YearMonth) -> Date {
  Date.of(month.year, month.month, @number) else month.last_day()
}

fn Day.after(self, month: YearMonth) -> Date { @day.of(later(month, @months)) }

// This may be any day of `month` itself.
fn Day.before(self, month: YearMonth) -> Date { @day.of(later(month, -@months)) }

fn Kind.real(self) -> AssetKind { AssetKind.from_name(@name) else panic("the names match") }

fn Length.real(self, scale: u32) -> Period {
  match self {
    :weeks(count) => :weeks(u32(count) * scale * 3)
    :months(count) => :months(u32(count) * scale)
  }
}

fn DrawnOccupant.real(self) -> Occupant {
  (min_age, under_age): (u8?, u8?) = match @age {
    :any_age => (none, none)
    :at_least_19 => (19, none)
    :at_least_20 => (20, none)
    :under_19 => (none, 19)
    :under_20 => (none, 20)
    :exactly_19 => (19, 20)
  }

  Occupant {
    relations: if @needs is :partner { [:partner] } else { [:partner, :child] },
    min_age,
    under_age,
    disabled: @needs is :disabled | :disabled_carer,
    carer: @needs is :carer | :disabled_carer,
  }
}

fn DrawnSetting.rules(self, label: Str) -> SettingRules {
  means_test = MeansTest {
    lower_limit: Money.units(@lower * 60),
    upper_limit: Money.units((@lower + @width) * 60),
    tariff: @tariff.map(cents => Tariff { for_each: 0.5, monthly: Money.units(cents) }),
    income_allowance: Money.units(@allowance * 5),
    income_limit: @income_limit.map(limit => Money.units(limit * 20)),
    ignored_income: if @ignores_benefit { [:benefit] } else { [] },
  }

  var exemptions = List<Exemption>()
  for at, drawn in @exemptions {
    exemptions.push(Exemption {
      name: "{label} rule {at}",
      kind: drawn.kind.real(),
      lived_in_by: if drawn.kind is :home { drawn.occupant.map(each => each.real()) } else { none },
      after_care_starts: drawn.after_care_starts.map(length => length.real(1)),
      after_acquiring: drawn.after_acquiring.map(length => length.real(2)),
    })
  }

  SettingRules { means_test, exemptions }
}

fn DrawnSetting.care(self, first_month: YearMonth) -> Care {
  Care {
    monthly_fees: Money.units(@fees * 30),
    monthly_living_costs: Money.units(@living_costs * 5),
    started: @started.map(day => day.before(first_month)),
    documented: @documented,
  }
}

fn DrawnJoint.real(self) -> Joint {
  var co_owners: List<CoOwner> = [CoOwner { name: "Ann", parts: @first + 1 }]
  if @second is some(parts) { co_owners.push(CoOwner { name: "Ben", parts: parts + 1 }) }
  Joint { his_parts: @his_parts, co_owners, documented: @documented }
}

pub fn World.rules(self) -> Rules {
  Rules {
    name: "drawn",
    gifts: GiftRules {
      review_months: u32(@review_months) * 2,
      small_gift_limit: 1.2,
      excused_recipients: [:partner],
    },
    equal_shares_unless_documented: if @presumes_equal { [:savings] } else { [] },
    home_care: @home_care.rules("home"),
    residential_care: @residential_care.rules("residential"),
  }
}

// A day that's too early becomes the first that's allowed.
fn World.planned_move(self, first_month: YearMonth) -> Date? {
  drawn = try @move
  if @residential_care.started is not none { return none }
  date = drawn.day.after(later(first_month, if drawn.is_late { 18 } else { 0 }))
  second = first_month.first_day().with_day(2)
  max(max(date, second), @home_care.care(first_month).started else second)
}

// Everything has its own name, so that a report which mixes two things up can be caught.
pub fn World.family(self) -> Family {
  first_month = later(YearMonth { year: 2027, month: 1 }, @months_into_2027)
  first_home = @assets.find_where(drawn => drawn.kind is :home)
  var assets = List<Asset>(), gifts = List<Gift>(), household = List<Resident>()
  for at, drawn in @assets {
    is_second_home = drawn.kind is :home and first_home != at
    assets.push(Asset {
      name: "asset {at}",
      kind: if is_second_home { :other_property } else { drawn.kind.real() },
      value: Money.units(drawn.value * 120 + drawn.odd_cents),
      joint: drawn.joint.map(joint => joint.real()),
      acquired: drawn.acquired.before(first_month),
      documented: drawn.documented,
    })
  }

  for at, drawn in @gifts {
    gifts.push(Gift {
      to: "recipient {at}",
      relation: if drawn.to_partner { :partner } else { :child },
      date: drawn.date.before(first_month),
      value: Money.units(drawn.value * 60),
      documented: drawn.documented,
    })
  }

  // They're born in a leap year, and turn 19 in an ordinary one and 20 in a leap year.
  for at, drawn in @household {
    household.push(Resident {
      name: "resident {at}",
      relation: if drawn.is_partner { :partner } else { :child },
      born: drawn.born.after(YearMonth { year: 2008, month: 2 }),
      disabled: drawn.disabled,
      carer: drawn.carer,
      moves_out: drawn.moves_out.map(day => day.after(first_month)),
      documented: drawn.documented,
    })
  }

  Family {
    parent: "Arthur",
    first_month,
    assets,
    gifts,
    income: [
      Income { name: "Pension", kind: :pension, monthly: Money.units(@pension * 10) },
      Income { name: "Benefit", kind: :benefit, monthly: Money.units(@benefit * 5) },
    ],
    household,
    home_care: @home_care.care(first_month),
    residential_care: @residential_care.care(first_month),
    planned_move: @planned_move(first_month),
  }
}

pub fn two_years(rules: Rules, family: Family) -> Estimate {
  estimate.of(rules, family, later(family.first_month, forecast_months - 1))
}

// Home care's, residential care's, and then any with a move.
pub fn outlooks(found: Estimate) -> List<Outlook> {
  var all: List<Outlook> = [found.home_care, found.residential_care]
  if found.with_move is some(outlook) { all.push(outlook) }
  all
}
