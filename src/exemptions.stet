// Local exemptions, and the periods for which they cover an asset.
import json { Json }
import time { Date, epoch_day, month_length }
import ./family { Asset, AssetKind, Relation, Resident }
import ./standing { Ground, is_before, is_exempt }

pub type Period = weeks(u32) | months(u32)

// Whose living in the home exempts it. One person has to meet every condition.
pub data Occupant {
  relations: List<Relation>,
  min_age: u8? = none,
  under_age: u8? = none,
  disabled: Bool = false,
  carer: Bool = false,
}
  where not relations.is_empty(), "needs at least one relation",
    under_age is none or under_age is some(bound) and (min_age else 0) < bound,
    "nobody can meet these ages, so give each range of ages its own exemption"

// Exempts every asset of one kind, for as long as all of the conditions that are given hold.
pub data Exemption {
  name: Text,
  kind: AssetKind,
  lived_in_by: Occupant? = none,
  after_care_starts: Period? = none,
  after_acquiring: Period? = none,
} where lived_in_by is none or kind is :home, "only a home can have lived_in_by"

pub Exemption is Json

// The facts that the conditions ask about, other than those of the asset itself.
pub data Circumstances { household: List<Resident>, care_start: Date }

pub data NoAcquiredDate { asset: Text, rule: Text }

NoAcquiredDate is Shown {
  fn text(self) -> Text { "{@asset} needs an acquired date, for the rule \"{@rule}\"" }
}

// The claims count the time that has passed, where the code works out end dates. Keep the two
// apart, so that a slip in one can't change the other.

// A month is complete on the same day of the next one, or on its last day if it has no such day.
spec fn whole_months(start: Date, day: Date) -> Int {
  is_complete = day.day >= start.day or day.day == month_length(day.year, day.month)
  (day.year - start.year) * 12 + day.month - start.month - if is_complete { 0 } else { 1 }
}

spec fn Period.is_running(self, start: Date, day: Date) -> Bool {
  match self {
    :weeks(count) => epoch_day(day) - epoch_day(start) < 7 * Int(count)
    :months(count) => whole_months(start, day) < count
  }
}

spec fn is_at_least(age: u8, resident: Resident, day: Date) -> Bool {
  whole_months(resident.born, day) >= 12 * Int(age)
}

// Returns the first day that's no longer in the period, or none if that's beyond the calendar.
pub fn Period.end(self, start: Date) -> Date? {
  claim every day: Date { is_before(day, result) == @is_running(start, day) }

  match self {
    :weeks(count) => start.plus_days(7 * Int(count))
    :months(count) => start.plus_months(count)
  }
}

fn birthday(resident: Resident, age: u8) -> Date? {
  claim every day: Date {
    is_before(day, result) == not is_at_least(age, resident, day)
  }

  resident.born.plus_months(12 * Int(age))
}

spec fn is_occupant(occupant: Occupant, resident: Resident, day: Date) -> Bool {
  occupant.relations.has(resident.relation)
    and (resident.disabled or not occupant.disabled)
    and (resident.carer or not occupant.carer)
    and resident.born <= day
    and not (resident.moves_out is some(date) and date <= day)
    and not (occupant.min_age is some(least) and not is_at_least(least, resident, day))
    and not (occupant.under_age is some(bound) and is_at_least(bound, resident, day))
}

spec fn is_within(period: Period?, start: Date?, day: Date) -> Bool {
  length = period else return true
  start is some(date) and length.is_running(date, day)
}

// What an exemption means, one day at a time.
pub spec fn applies(rule: Exemption, asset: Asset, facts: Circumstances, day: Date) -> Bool {
  rule.kind == asset.kind
    and is_within(rule.after_care_starts, facts.care_start, day)
    and is_within(rule.after_acquiring, asset.acquired, day)
    and if rule.lived_in_by is some(occupant) {
      facts.household.any(resident => is_occupant(occupant, resident, day))
    } else {
      true
    }
}

// Says that the rule would exempt the asset on that day because this one person lives there.
pub spec fn rests_on(
  rule: Exemption,
  asset: Asset,
  care_start: Date,
  resident: Resident,
  day: Date,
) -> Bool {
  rule.kind == asset.kind
    and is_within(rule.after_care_starts, care_start, day)
    and is_within(rule.after_acquiring, asset.acquired, day)
    and rule.lived_in_by is some(occupant)
    and is_occupant(occupant, resident, day)
}

// Says that the grounds name each resident on just the days when the rule rests on them.
pub spec fn names_residents(
  found: [Ground],
  rule: Exemption,
  asset: Asset,
  facts: Circumstances,
) -> Bool {
  (every ground in found {
    if ground.resident is some(at) { at < facts.household.size }
  })
    and every at, resident in facts.household {
      every day: Date {
        found.any(ground => ground.resident == at and ground.covers(day))
          == rests_on(rule, asset, facts.care_start, resident, day)
      }
    }
}

// Says that some rule can't be judged, since nobody said when he acquired the asset.
pub spec fn is_undated(rules: [Exemption], asset: Asset) -> Bool {
  asset.acquired is none
    and rules.any(rule => rule.kind == asset.kind and rule.after_acquiring is not none)
}

// Lists the periods for which the rules exempt the asset, including past and future ones.
pub fn grounds(rules: [Exemption], asset: Asset, facts: Circumstances) -> List<Ground> {
  claim fails == is_undated(rules, asset)
  claim if succeeds {
    every day: Date {
      is_exempt(result, day) == rules.any(rule => applies(rule, asset, facts, day))
    }
  }

  claim if succeeds and rules.size == 1 { names_residents(result, rules[0], asset, facts) }

  if rules.first_where(rule => lacks_date(rule, asset)) is some(rule) {
    fail NoAcquiredDate { asset: asset.name, rule: rule.name }
  }

  rules.flat_map(rule => rule.grounds(asset, facts))
}

pub fn Exemption.needs_acquired_date(self, asset: Asset) -> Bool {
  @kind == asset.kind and @after_acquiring is not none
}

fn lacks_date(rule: Exemption, asset: Asset) -> Bool {
  rule.needs_acquired_date(asset) and asset.acquired is none
}

fn Exemption.grounds(self, asset: Asset, facts: Circumstances) -> List<Ground> {
  proved require not lacks_date(self, asset)
  claim every day: Date { is_exempt(result, day) == applies(self, asset, facts, day) }
  claim names_residents(result, self, asset, facts)

  if @kind != asset.kind { return [] }

  var until = deadline(@after_care_starts, facts.care_start)
  if asset.acquired is some(date) { until = earlier(until, deadline(@after_acquiring, date)) }
  ground = Ground { rule: @name, until }
  occupant = @lived_in_by else return [ground]

  var found = List<Ground>()
  for at, resident in facts.household {
    invariant every day: Date {
      is_exempt(found, day)
        == (ground.covers(day)
          and facts.household[..at].any(each => is_occupant(occupant, each, day)))
    }

    if occupant.narrow(ground, resident) is some(stay) {
      found.push(Ground { ..stay, resident: at })
    }
  }

  found
}

// Returns the part of the ground during which this resident meets the conditions.
fn Occupant.narrow(self, ground: Ground, resident: Resident) -> Ground? {
  proved require ground.from is none
  claim every day: Date {
    (result is some(part) and part.covers(day))
      == (ground.covers(day) and is_occupant(self, resident, day))
  }

  if not @relations.has(resident.relation) { return none }
  if (@disabled and not resident.disabled) or (@carer and not resident.carer) { return none }

  from = try birthday(resident, @min_age else 0)
  var stay = Ground { ..ground, from, until: earlier(ground.until, resident.moves_out) }
  if @under_age is some(age) { stay.until = earlier(stay.until, birthday(resident, age)) }
  stay
}

fn deadline(period: Period?, start: Date) -> Date? { (try period).end(start) }

fn earlier(a: Date?, b: Date?) -> Date? {
  if a is some(date) and is_before(date, b) { a } else { b }
}
