// Reviews past gifts. One that counts is treated as if he still had it.
import json { Json }
import time { YearMonth }
import ./family { Gift, Relation }
import ./money { Amount, Money }

pub data GiftRules {
  review_months: u32,
  small_gift_limit: Amount = 0,
  excused_recipients: List<Relation> = [],
}

pub GiftRules is Json

pub type Treatment = counted | small | excused_recipient | before_review_period

pub data ReviewedGift {
  gift: Gift,
  treatment: Treatment,
  leaves_review: YearMonth?,  // none if that's beyond the calendar
}

// The period reaches back from the first day of the month, and includes the day that it reaches.
pub spec fn is_in_review(rules: GiftRules, gift: Gift, month: YearMonth) -> Bool {
  start = month.first_day().plus_months(-Int(rules.review_months)) else return true
  start <= gift.date
}

pub spec fn counts(rules: GiftRules, gift: Gift, month: YearMonth) -> Bool {
  is_in_review(rules, gift, month)
    and gift.value > rules.small_gift_limit
    and not rules.excused_recipients.has(gift.relation)
}

// Says that the treatment is true of the gift. One that's small and also excused may have either.
spec fn is_treated(rules: GiftRules, gift: Gift, month: YearMonth, treatment: Treatment) -> Bool {
  is_recent = is_in_review(rules, gift, month)
  match treatment {
    :counted => counts(rules, gift, month)
    :small => is_recent and gift.value <= rules.small_gift_limit
    :excused_recipient => is_recent and rules.excused_recipients.has(gift.relation)
    :before_review_period => not is_recent
  }
}

// Says that `end` is the first month whose review period doesn't reach the gift.
spec fn is_review_end(rules: GiftRules, gift: Gift, end: YearMonth?) -> Bool {
  every month: YearMonth {
    is_in_review(rules, gift, month)
      == if end is some(first_out) { month < first_out } else { true }
  }
}

// Says that every gift is listed, with whether it counts in `month` and when it drops out.
pub spec fn GiftRules.is_reviewed(
  self,
  gifts: [Gift],
  month: YearMonth,
  listed: [ReviewedGift],
) -> Bool {
  listed.size == gifts.size and every at, gift in gifts {
    listed[at].gift == gift
      and is_treated(self, gift, month, listed[at].treatment)
      and is_review_end(self, gift, listed[at].leaves_review)
  }
}

pub fn GiftRules.treatment(self, gift: Gift, month: YearMonth) -> Treatment {
  claim is_treated(self, gift, month, result)
  claim (result is not :before_review_period) == is_in_review(self, gift, month)
  claim (result is :counted) == counts(self, gift, month)

  if gift.date.year_month().months_until(month) > @review_months { return :before_review_period }
  if @excused_recipients.has(gift.relation) { return :excused_recipient }
  if gift.value <= @small_gift_limit { :small } else { :counted }
}

// Every gift is listed, so that a mistyped date or a wrong rule can't hide one.
pub fn GiftRules.review(self, gifts: [Gift], month: YearMonth) -> List<ReviewedGift> {
  claim @is_reviewed(gifts, month, result)

  gifts.map(gift => ReviewedGift {
    gift,
    treatment: @treatment(gift, month),
    leaves_review: @leaves_review(gift),
  })
}

// Returns the first month whose review period doesn't reach the gift.
pub fn GiftRules.leaves_review(self, gift: Gift) -> YearMonth? {
  claim is_review_end(self, gift, result)

  gift.date.year_month().plus_months(Int(@review_months) + 1)
}

pub fn GiftRules.counted_total(self, gifts: [Gift], month: YearMonth) -> Money {
  claim result == gifts.sum(gift => if counts(self, gift, month) { gift.value } else { 0 })
  claim result >= 0

  gifts.sum(gift => if @treatment(gift, month) is :counted { gift.value } else { 0 })
}
