// Chooses the gifts that a shortened GIFTS table lists.
import ./gifts { ReviewedGift }

pub type GiftCount = Int where 1 <= it <= 9999

// Both lists are in the order in which the gifts were entered.
pub data Shortlist { listed: List<ReviewedGift>, left_out: List<ReviewedGift> }

// Lists the latest gifts. One that's inside the review period is listed even if that makes too
// many, since it always has to be shown.
pub fn of(gifts: [ReviewedGift], count: GiftCount) -> Shortlist {
  // Each gift is in just one of the lists, so no money goes missing or is given twice.
  claim every one: ReviewedGift {
    result.listed.count_of(one) + result.left_out.count_of(one) == gifts.count_of(one)
  }

  claim result.listed.sum(each => each.gift.value) + result.left_out.sum(each => each.gift.value)
    == gifts.sum(each => each.gift.value)

  // No gift inside the review period is hidden, however small the count.
  claim every each in result.left_out { each.treatment is :before_review_period }

  // Just those gifts and the latest ones are listed, in the order in which they were entered.
  claim result.listed
    == range_list(0, gifts.size)
      .filter(
        at => latest_positions(gifts, count).has(at)
          or gifts[at].treatment is not :before_review_period
      )
      .map(at => gifts[at])

  latest = Set.of(latest_positions(gifts, count))
  var listed = List<ReviewedGift>(), left_out = List<ReviewedGift>()
  for at, each in gifts {
    if latest.has(at) or each.treatment is not :before_review_period {
      listed.push(each)
    } else {
      left_out.push(each)
    }
  }

  Shortlist { listed, left_out }
}

fn latest_positions(gifts: [ReviewedGift], count: GiftCount) -> List<Int> {
  claim result.size == min(count, gifts.size) and result.all_distinct(at => at)

  // Every other gift has an earlier date, or the same date and an earlier entry.
  claim every at in result {
    0 <= at < gifts.size and every other, each in gifts {
      result.has(other) or (each.gift.date, other) < (gifts[at].gift.date, at)
    }
  }

  gifts.sorted_indexes((a, b) => a.gift.date < b.gift.date).last_items(count)
}
