// Lists the facts that an estimate rests on, and that the family has no papers for yet.
import ./exemptions { Exemption, circumstances, is_undated }
import ./family { Asset, Family, Setting }
import ./rules { Rules }

// Each number is a position: of an asset among the estimate's stakes, or of a gift, an income or a
// resident in the family's own list.
pub type Fact =
  | asset_value(Size)
  | ownership(Size)
  | acquired_date(Size)
  | gift(Size)
  | income(Size)
  | residence(Size)
  | age(Size)
  | disability(Size)
  | caring(Size)
  | fees(Setting)
  | care_start(Setting)

// `assets` are the family's, in the order of the stakes. No fact is listed twice.
pub fn needed(rules: Rules, family: Family, assets: [Asset]) -> List<Fact> {
  claim if fails {
    any asset in assets {
      is_undated(rules.home_care.exemptions, asset)
        or is_undated(rules.residential_care.exemptions, asset)
    }
  }

  var facts = Set<Fact>()
  for at, asset in assets { facts.extend(about_asset(rules, asset, at)) }

  for at, gift in family.gifts {
    is_reviewed = rules.gifts.treatment(gift, family.first_month) is not :before_review_period
    if is_reviewed and not gift.documented { facts.add(:gift(at)) }
  }

  for at, source in family.income {
    if not source.documented { facts.add(:income(at)) }
  }

  if assets.first_where(asset => asset.kind is :home) is some(home) {
    for setting in Setting.all {
      for rule in rules.of_setting(setting).exemptions {
        facts.extend(about_residents(rule, home, family, setting))
      }
    }
  }

  for setting in Setting.all {
    care = family.care(setting)
    if care.documented { continue }
    facts.add(:fees(setting))
    if care.started is not none { facts.add(:care_start(setting)) }
  }

  facts.keys()
}

fn about_asset(rules: Rules, asset: Asset, at: Size) -> List<Fact> {
  var facts = List<Fact>()
  if not asset.documented { facts.push(:asset_value(at)) }
  if asset.joint is some(joint) and not joint.documented { facts.push(:ownership(at)) }

  is_dated = Setting.all.any(
    setting => rules.of_setting(setting).exemptions.any(rule => rule.needs_acquired_date(asset))
  )
  if is_dated and not asset.documented { facts.push(:acquired_date(at)) }
  facts
}

// A resident's papers only matter if the rule exempts the home on their account, now or later.
fn about_residents(rule: Exemption, home: Asset, family: Family, setting: Setting) -> List<Fact> {
  occupant = rule.lived_in_by else return []
  var facts = List<Fact>()
  for ground in exemptions.grounds([rule], home, circumstances(family, setting)) {
    at = ground.resident else panic("a rule about an occupant rests on a resident")
    if family.household[at].documented or not ground.is_live(family.first_month.first_day()) {
      continue
    }

    facts.push(:residence(at))
    if occupant.min_age is not none or occupant.under_age is not none { facts.push(:age(at)) }
    if occupant.disabled { facts.push(:disability(at)) }
    if occupant.carer { facts.push(:caring(at)) }
  }

  facts
}
