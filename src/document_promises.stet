// Says which facts need documents, one fact at a time, for the claims. None of this is built.
import time { Date }
import ./documents { Fact }
import ./exemptions { Exemption, Occupant, rests_on }
import ./family { Asset, Family }
import ./gifts { is_in_review }
import ./rules { Rules, SettingRules }

spec fn uses_acquired_date(local: SettingRules, asset: Asset) -> Bool {
  local.exemptions.any(rule => rule.kind == asset.kind and rule.after_acquiring is not none)
}

pub spec fn needs_gift_record(rules: Rules, family: Family, at: Size) -> Bool {
  gift = family.gifts.get(at) else return false
  not gift.documented and is_in_review(rules.gifts, gift, family.first_month)
}

// Says that the fact is one that the rule asks about the resident at that position.
pub spec fn is_condition(occupant: Occupant, at: Int, fact: Fact) -> Bool {
  match fact {
    :residence(who) => who == at
    :age(who) => who == at and (occupant.min_age is not none or occupant.under_age is not none)
    :disability(who) => who == at and occupant.disabled
    :caring(who) => who == at and occupant.carer
    else => false
  }
}

// Says that the rule exempts the home on an undocumented resident's account, on `since` or later,
// and asks this about them.
pub spec fn asks_about_resident(
  rule: Exemption,
  home: Asset,
  family: Family,
  care_start: Date,
  since: Date,
  fact: Fact,
) -> Bool {
  occupant = rule.lived_in_by else return false
  any at, resident in family.household {
    is_condition(occupant, at, fact) and not resident.documented and any day: Date {
      since <= day and rests_on(rule, home, care_start, resident, day)
    }
  }
}

// Before a move, the days and the rules are some of those of the home care forecast.
spec fn asks_about_household(rules: Rules, family: Family, home: Asset, fact: Fact) -> Bool {
  today = family.first_month.first_day()
  rules.home_care.exemptions.any(
    rule => asks_about_resident(
      rule,
      home,
      family,
      family.home_care.started else today,
      today,
      fact,
    )
  )
    or rules.residential_care.exemptions.any(
      rule => asks_about_resident(
        rule,
        home,
        family,
        family.residential_care.started else today,
        today,
        fact,
      )
    )
    or (family.planned_move is some(date)
      and rules.residential_care.exemptions.any(
        rule => asks_about_resident(rule, home, family, date, date, fact)
      ))
}

// Says that the estimate rests on the fact, and that the family has no papers for it.
pub spec fn is_needed(rules: Rules, family: Family, assets: [Asset], fact: Fact) -> Bool {
  match fact {
    :asset_value(at) => assets.get(at) is some(asset) and not asset.documented
    :ownership(at) =>
      assets.get(at) is some(asset) and asset.joint is some(joint) and not joint.documented
    :acquired_date(at) => assets.get(at) is some(asset)
      and not asset.documented
      and (uses_acquired_date(rules.home_care, asset)
        or uses_acquired_date(rules.residential_care, asset))
    :gift(at) => needs_gift_record(rules, family, at)
    :income(at) => family.income.get(at) is some(source) and not source.documented
    :fees(:home_care) => not family.home_care.documented
    :fees(:residential_care) => not family.residential_care.documented
    :care_start(:home_care) =>
      not family.home_care.documented and family.home_care.started is not none
    :care_start(:residential_care) =>
      not family.residential_care.documented and family.residential_care.started is not none
    :residence(_) | :age(_) | :disability(_) | :caring(_) => {
      home = assets.first_where(asset => asset.kind is :home) else return false
      asks_about_household(rules, family, home, fact)
    }
  }
}
