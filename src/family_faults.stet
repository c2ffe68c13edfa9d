// Says which entries are refused, for the claims. None of this is built. It repeats
// family_checks.stet in order to check it, so keep the two apart.
part of family

spec fn Family.is_future(self, date: Date?) -> Bool {
  date is some(day) and @first_month.last_day() < day
}

spec fn Family.shares_with_himself(self, asset: Asset) -> Bool {
  asset.joint is some(joint) and joint.co_owners.any(owner => @is_parent(owner.name))
}

// Says that no two co-owners have the same name, so that nobody gets a second share.
spec fn are_distinct(owners: [CoOwner]) -> Bool {
  every at, owner in owners {
    every earlier in 0..at {
      unicode.name_key(owners[earlier].name) != unicode.name_key(owner.name)
    }
  }
}

// Says that the resident was born no more than 120 years before the first month's first day, and
// doesn't move out before being born. It writes out 120 on purpose, so that a slip in `max_age`
// can't change the claim too.
spec fn Family.is_possible(self, resident: Resident) -> Bool {
  born = resident.born
  (born.year + 120, born.month) >= (@first_month.year, @first_month.month)
    and if resident.moves_out is some(date) { born <= date }
}

pub spec fn Family.has_mistake(self) -> Bool {
  @assets.count(asset => asset.kind is :home) > 1
    or @assets.any(asset => @shares_with_himself(asset) or @is_future(asset.acquired))
    or @assets.any(asset => asset.joint is some(joint) and not are_distinct(joint.co_owners))
    or @gifts.any(gift => @is_future(gift.date))
    or @household.any(resident => @is_future(resident.born) or not @is_possible(resident))
    or @is_future(@home_care.started)
    or @is_future(@residential_care.started)
}

pub spec fn Family.has_bad_move(self) -> Bool {
  date = @planned_move else return false
  date <= @first_month.first_day()
    or (@home_care.started is some(started) and date < started)
    or @residential_care.started is not none
}
