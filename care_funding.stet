// The library, as other programs see it. Each type is described where it's declared, in src/.
pub module

import time { YearMonth }
import ./src/bands
import ./src/changes
import ./src/documents
import ./src/estimate as estimates
import ./src/exemptions
import ./src/family as families
import ./src/forecast
import ./src/gifts
import ./src/money
import ./src/rules as local_rules
import ./src/shares
import ./src/standing
import ./src/wealth

// Forecasts each setting from the family's first month through `last_month`. It leaves out any
// planned move, so that its callers have no BadMove to handle.
pub fn estimate(rules: Rules, family: Family, last_month: YearMonth) -> Estimate
    fails Mistake | NoAcquiredDate | Problem {
  estimate_with_move(rules, Family { ..family, planned_move: none }, last_month) catch BadMove(_) {
    panic("there's no move to refuse")
  }
}

// Does the same, and also takes the family's planned move into account, if it has one.
pub fn estimate_with_move(rules: Rules, family: Family, last_month: YearMonth) -> Estimate
    fails Mistake | BadMove | NoAcquiredDate | Problem {
  estimates.of(rules, family, last_month)
}

pub type Money = money.Money
pub type Amount = money.Amount

// The local rules.
pub type Rules = local_rules.Rules
pub type SettingRules = local_rules.SettingRules
pub type GiftRules = gifts.GiftRules
pub type MeansTest = bands.MeansTest
pub type Tariff = bands.Tariff
pub type Step = bands.Step
pub type Exemption = exemptions.Exemption
pub type Occupant = exemptions.Occupant
pub type Period = exemptions.Period

// The family's facts.
pub type Family = families.Family
pub type Asset = families.Asset
pub type AssetKind = families.AssetKind
pub type Liquidity = families.Liquidity
pub type Joint = shares.Joint
pub type CoOwner = shares.CoOwner
pub type Parts = shares.Parts
pub type HisParts = shares.HisParts
pub type Gift = families.Gift
pub type Income = families.Income
pub type IncomeKind = families.IncomeKind
pub type Resident = families.Resident
pub type Relation = families.Relation
pub type Care = families.Care
pub type Setting = families.Setting

// The answer.
pub type Estimate = estimates.Estimate
pub type Stake = local_rules.Stake
pub type Shares = shares.Shares
pub type ReviewedGift = gifts.ReviewedGift
pub type Treatment = gifts.Treatment
pub type Outlook = estimates.Outlook
pub type Standing = standing.Standing
pub type Month = forecast.Month
pub type Wealth = wealth.Wealth
pub type Holding = wealth.Holding
pub type Ground = standing.Ground
pub type Funding = bands.Funding
pub type Band = bands.Band
pub type Refusal = bands.Refusal
pub type Change = changes.Change
pub type Arrival = changes.Arrival
pub type Cause = changes.Cause
pub type Fact = documents.Fact

// The reasons for giving none.
pub type Mistake = families.Mistake
pub type BadMove = families.BadMove
pub type NoAcquiredDate = exemptions.NoAcquiredDate
pub type Problem = estimates.Problem
