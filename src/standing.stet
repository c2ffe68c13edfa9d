// Says whether an asset counts on a given day, from the periods for which it's exempt.
import time { Date }

// A period for which one rule exempts an asset. It includes `from`, and leaves out `until`.
pub data Ground {
  rule: Text,
  resident: Size? = none,  // the position in the household of the person that it rests on
  from: Date? = none,
  until: Date? = none,
}

pub type Standing = counted | exempt | temporarily_exempt(counts_from: Date)

pub fn Ground.covers(self, day: Date) -> Bool {
  (@from is none or @from is some(from) and from <= day) and is_before(day, @until)
}

// Says whether the ground covers today or any later day.
pub fn Ground.is_live(self, today: Date) -> Bool {
  claim result == any day: Date { today <= day and @covers(day) }

  @covers(max(@from else today, today))
}

// An end that's none never comes.
pub fn is_before(day: Date, end: Date?) -> Bool {
  if end is some(date) { day < date } else { true }
}

pub fn is_exempt(grounds: [Ground], day: Date) -> Bool { grounds.any(ground => ground.covers(day)) }

// Returns the grounds that hold when one setting's rules give way to another's on `date`. Some may
// be left covering no day.
pub fn hand_over(before: [Ground], after: [Ground], date: Date) -> List<Ground> {
  claim every day: Date {
    is_exempt(result, day)
      == if day < date { is_exempt(before, day) } else { is_exempt(after, day) }
  }

  before.map(ground => Ground { ..ground, until: min(ground.until else date, date) })
    + after.map(ground => Ground { ..ground, from: max(ground.from else date, date) })
}

// Where one ground takes over from another with no gap, the exemption runs on.
pub fn classify(grounds: [Ground], today: Date) -> Standing {
  claim (result is :counted) == not is_exempt(grounds, today)
  claim if result is :exempt {
    every day: Date {
      if today <= day { is_exempt(grounds, day) }
    }
  }

  claim if result is :temporarily_exempt(end) {
    today < end and not is_exempt(grounds, end) and every day: Date {
      if today <= day < end { is_exempt(grounds, day) }
    }
  }

  var reached = today
  loop {
    invariant today <= reached
    invariant every day: Date {
      if today <= day < reached { is_exempt(grounds, day) }
    }

    ground = grounds.first_where(each => each.covers(reached)) else break
    reached = ground.until else return :exempt
  }

  if reached == today { :counted } else { :temporarily_exempt(reached) }
}
