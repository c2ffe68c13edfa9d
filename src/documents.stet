// Lists the facts that an estimate rests on, and that the family has no papers for yet.
import ./document_promises { asks_about_resident, is_condition, is_needed, needs_gift_record }
import ./exemptions { Exemption, Occupant, is_undated }
import ./family { Asset, Care, Family, Setting }
import ./plans { Stay, opening_stay, stay_after_move }
import ./rules { Rules }

// Each number is a position: of an asset among the estimate's stakes, or of a gift, an income or a
// resident in the family's own list. A gift's fact includes the relation, if that excuses it.
pub type Fact =
  | asset_value(Size)
  | ownership(Size)
  | acquired_date(Size)
  | gift(Size)
  | income(Size)
  | residence(Size)
  | age(Size)
  | disability(Size)
  | caring(Size)
  | fees(Setting)
  | care_start(Setting)

// `assets` are the family's, in the order of the stakes. No fact is listed twice.
pub fn needed(rules: Rules, family: Family, assets: [Asset]) -> List<Fact> {
  claim if fails {
    any asset in assets {
      is_undated(rules.home_care.exemptions, asset)
        or is_undated(rules.residential_care.exemptions, asset)
    }
  }

  claim if succeeds {
    every fact: Fact { result.has(fact) == is_needed(rules, family, assets, fact) }
  }

  claim if succeeds {
    every fact in result { result.count_of(fact) == 1 }
  }

  var facts = Set<Fact>()
  for at, asset in assets {
    invariant every fact: Fact {
      facts.has(fact)
        == (fact is :asset_value(each) | :ownership(each) | :acquired_date(each)
          and each < at
          and is_needed(rules, family, assets, fact))
    }

    facts.extend(about_asset(rules, asset, at))
  }

  facts.extend(about_gifts(rules, family))
  facts.extend(about_income(family))
  if assets.first_where(asset => asset.kind is :home) is some(home) {
    facts.extend(about_household(rules, family, home, opening_stay(family, :home_care)))
    facts.extend(about_household(rules, family, home, opening_stay(family, :residential_care)))

    // Until a move, its forecast rests on nothing that home care's doesn't.
    if family.planned_move is some(date) {
      facts.extend(about_household(rules, family, home, stay_after_move(date)))
    }
  }

  facts.extend(about_care(family.home_care, :home_care))
  facts.extend(about_care(family.residential_care, :residential_care))
  prove every fact: Fact { facts.has(fact) == is_needed(rules, family, assets, fact) } by {
    cases fact
  }

  facts.keys()
}

fn about_asset(rules: Rules, asset: Asset, at: Size) -> List<Fact> {
  var facts = List<Fact>()
  if not asset.documented { facts.push(:asset_value(at)) }
  if asset.joint is some(joint) and not joint.documented { facts.push(:ownership(at)) }

  is_date_needed = Setting.all.any(
    setting => rules.of_setting(setting).exemptions.any(rule => rule.needs_acquired_date(asset))
  )
  if is_date_needed and not asset.documented { facts.push(:acquired_date(at)) }
  facts
}

fn about_gifts(rules: Rules, family: Family) -> List<Fact> {
  claim every fact: Fact {
    result.has(fact) == (fact is :gift(at) and needs_gift_record(rules, family, at))
  }

  var facts = List<Fact>()
  for at, gift in family.gifts {
    is_reviewed = rules.gifts.treatment(gift, family.first_month) is not :before_review_period
    if is_reviewed and not gift.documented { facts.push(:gift(at)) }
  }

  facts
}

fn about_income(family: Family) -> List<Fact> {
  claim every fact: Fact {
    result.has(fact)
      == (fact is :income(at) and family.income.get(at) is some(source) and not source.documented)
  }

  var facts = List<Fact>()
  for at, source in family.income {
    if not source.documented { facts.push(:income(at)) }
  }

  facts
}

// Lists what any of the setting's exemptions asks about the residents during one stay.
fn about_household(rules: Rules, family: Family, home: Asset, stay: Stay) -> List<Fact> {
  spec local = rules.of_setting(stay.setting).exemptions

  claim if fails { is_undated(local, home) }
  claim if succeeds {
    every fact: Fact {
      result.has(fact) == local.any(
        rule => asks_about_resident(rule, home, family, stay.care_start, stay.first_day, fact)
      )
    }
  }

  rules.of_setting(stay.setting).exemptions
    .flat_map(rule => asked_by_rule(rule, family, home, stay))
}

// A resident's papers only matter if the rule exempts the home on their account, on the stay's
// first day or later.
fn asked_by_rule(rule: Exemption, family: Family, home: Asset, stay: Stay) -> List<Fact> {
  claim if succeeds {
    every fact: Fact {
      result.has(fact)
        == asks_about_resident(rule, home, family, stay.care_start, stay.first_day, fact)
    }
  }

  claim if fails { is_undated([rule], home) }

  occupant = rule.lived_in_by else return []
  found = exemptions.grounds([rule], home, stay.circumstances(family))
  var facts = List<Fact>()
  for done, ground in found {
    invariant every fact: Fact {
      facts.has(fact) == found[..done].any(
        each => each.resident is some(who)
          and who < family.household.size
          and not family.household[who].documented
          and each.is_live(stay.first_day)
          and is_condition(occupant, who, fact)
      )
    }

    at = ground.resident else panic("a rule about an occupant rests on a resident")
    if not family.household[at].documented and ground.is_live(stay.first_day) {
      facts.append(conditions(occupant, at))
    }
  }

  facts
}

fn conditions(occupant: Occupant, at: Size) -> List<Fact> {
  claim every fact: Fact { result.has(fact) == is_condition(occupant, at, fact) }

  var facts: List<Fact> = [:residence(at)]
  if occupant.min_age is not none or occupant.under_age is not none { facts.push(:age(at)) }
  if occupant.disabled { facts.push(:disability(at)) }
  if occupant.carer { facts.push(:caring(at)) }
  facts
}

fn about_care(care: Care, setting: Setting) -> List<Fact> {
  if care.documented { return [] }
  if care.started is none { [:fees(setting)] } else { [:fees(setting), :care_start(setting)] }
}
