// Chooses the gifts that a shortened GIFTS table lists.
import ./gifts { ReviewedGift }

pub type GiftCount = Int where 1 <= it <= 9999

// Both lists are in the order in which the gifts were entered.
pub data Shortlist { listed: List<ReviewedGift>, left_out: List<ReviewedGift> }

// Lists the latest gifts, or all of them if there's no count. One that's inside the review period
// is listed even if that makes too many, since it always has to be shown.
pub fn of(gifts: [ReviewedGift], count: GiftCount?) -> Shortlist {
  latest_count = count else return Shortlist { listed: gifts, left_out: [] }

  // The sort is stable, so of two gifts with the same date, the one entered later is the later.
  by_date = gifts.sorted_indexes((a, b) => a.gift.date < b.gift.date)
  latest = Set.of(by_date.last_items(latest_count))
  var listed = List<ReviewedGift>(), left_out = List<ReviewedGift>()
  for at, each in gifts {
    if latest.has(at) or each.treatment is not :before_review_period {
      listed.push(each)
    } else {
      left_out.push(each)
    }
  }

  Shortlist { listed, left_out }
}
