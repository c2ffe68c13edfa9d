// Finds the months in which the band changes, and says why it does.
import time { Date }
import ./bands { Band }
import ./forecast { Course, Month, Scenario, has_moved_by }
import ./standing { classify }

// An asset is named by its position among the holdings, and a gift by its position among the gifts.
pub type Cause =
  | exemption_ended(asset: Size, on: Date)
  | income_saved
  | exemption_began(asset: Size)
  | gift_left_review(gift: Size)
  | assets_spent

pub data Change {
  at: Size,  // the position in the forecast of the first month in the new band
  from: Band,
  to: Band,
  causes: List<Cause>,
}

// His first month in residential care after a move, whether or not the band changes in it. If it
// does, that Change has the same causes, and there may be none but the move itself.
pub data Arrival {
  at: Size,             // its position in the forecast
  causes: List<Cause>,  // the assets that start to count, those that stop, and gifts that drop out
}

// Says that the changes are exactly the months whose band differs from the one before, each once
// and in order.
pub spec fn lists_changes(changes: [Change], months: [Month]) -> Bool {
  (every at in 1..months.size {
    changes.any(change => change.at == at)
      == (months[at].funding.band != months[at - 1].funding.band)
  })
    and (every change in changes {
      1 <= change.at < months.size
        and change.from == months[change.at - 1].funding.band
        and change.to == months[change.at].funding.band
    })
    and every next in 1..changes.size { changes[next - 1].at < changes[next].at }
}

// A change in the month of his arrival takes the arrival's causes.
pub fn find(course: Course, months: [Month], arrival: Arrival?) -> List<Change> {
  claim lists_changes(result, months)

  var found = List<Change>()
  for at in 1..months.size {
    before = months[at - 1]
    after = months[at]
    if before.funding.band == after.funding.band { continue }

    causes = if arrival is some(moved) and moved.at == at {
      moved.causes
    } else if after.counted_capital() > before.counted_capital() {
      why_it_rose(before, after)
    } else {
      why_it_fell(course.in_month(after.month), before, after)
    }

    found.push(Change { at, from: before.funding.band, to: after.funding.band, causes })
  }

  found
}

// Returns none if he doesn't move, or the forecast ends first.
pub fn find_arrival(course: Course, months: [Month]) -> Arrival? {
  claim result?.at
    == months.find_where(row => course.move is some(move) and move.date <= row.month.first_day())

  move = try course.move
  at = try months.find_where(row => has_moved_by(row.month, move.date))
  before = months.get(at - 1) else panic("a move comes after the first month's first day")
  after = months[at]
  causes = ended(before, after) + begun(before, after) + dropped_gifts(move.to, before, after)
  Arrival { at, causes }
}

fn why_it_rose(before: Month, after: Month) -> List<Cause> {
  var causes = ended(before, after)
  if after.wealth.saved_income > before.wealth.saved_income { causes.push(:income_saved) }
  causes
}

fn why_it_fell(scenario: Scenario, before: Month, after: Month) -> List<Cause> {
  var causes = begun(before, after) + dropped_gifts(scenario, before, after)
  previous_test = before.month.first_day()
  if after.wealth.counted(previous_test) < before.counted_assets { causes.push(:assets_spent) }
  causes
}

// Names the assets with something left that start to count.
fn ended(before: Month, after: Month) -> List<Cause> {
  var causes = List<Cause>()
  for at, holding in after.wealth.holdings {
    if holding.counted(after.month.first_day()) > holding.counted(before.month.first_day()) {
      :temporarily_exempt(end) = classify(holding.grounds, before.month.first_day())
        else panic("it was exempt, and counts a month later")
      causes.push(:exemption_ended(at, end))
    }
  }

  causes
}

// Names the assets with something left that stop counting.
fn begun(before: Month, after: Month) -> List<Cause> {
  var causes = List<Cause>()
  for at, holding in after.wealth.holdings {
    if holding.counted(after.month.first_day()) < holding.counted(before.month.first_day()) {
      causes.push(:exemption_began(at))
    }
  }

  causes
}

fn dropped_gifts(scenario: Scenario, before: Month, after: Month) -> List<Cause> {
  var causes = List<Cause>()
  for at, gift in scenario.gifts {
    did_count = scenario.gift_rules.treatment(gift, before.month) is :counted
    if did_count and scenario.gift_rules.treatment(gift, after.month) is not :counted {
      causes.push(:gift_left_review(at))
    }
  }

  causes
}
