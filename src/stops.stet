// Finds the longest time for which his help stops.
import ./forecast { Month }

// A whole run of months without help that follows a month with help.
pub data Stop {
  start: Size,  // the position of its first month in the forecast
  length: Size,
}

// Says that he gets help in the month before `start`, and none from it until `end`.
spec fn is_stopped(months: [Month], start: Int, end: Int) -> Bool {
  1 <= start < end <= months.size
    and months[start - 1].funding.help > 0
    and every at in start..end { months[at].funding.help == 0 }
}

// Returns the earliest of those that tie, or none if help never stops.
pub fn longest_stop(months: [Month]) -> Stop? {
  claim if result is some(stop) { is_stopped(months, stop.start, stop.start + stop.length) }

  // Help never stops for longer, or earlier for as long.
  claim every start in 1..months.size {
    every end in 1..=months.size {
      if is_stopped(months, start, end) {
        result is some(stop)
          and (end - start < stop.length or (end - start == stop.length and stop.start <= start))
      }
    }
  }

  var longest: Stop? = none, last_helped: Size? = none
  for at, row in months {
    invariant last_helped == months[..at].find_last_where(each => each.funding.help > 0)

    if row.funding.is_helped() {
      last_helped = at
    } else if last_helped is some(before) and at - before > (longest?.length else 0) {
      longest = Stop { start: before + 1, length: at - before }
    }
  }

  longest
}
