// Says which forecast is meant, and when he's in each setting during it.
import time { Date }
import ./exemptions { Circumstances }
import ./family { Family, Setting }

// He's in one setting throughout, or moves from home care to residential care.
pub type Plan = always_in(Setting) | move_on(Date)

pub fn Plan.first_setting(self) -> Setting {
  match self {
    :always_in(setting) => setting
    :move_on(_) => :home_care
  }
}

pub fn Plan.move_date(self) -> Date? {
  match self {
    :always_in(_) => none
    :move_on(date) => date
  }
}

// His time in one setting. A forecast with a move has two of these, and any other has one.
pub data Stay {
  setting: Setting,
  first_day: Date,   // the first that the forecast has him there
  care_start: Date,  // the day that `after_care_starts` periods run from
}

pub fn opening_stay(family: Family, setting: Setting) -> Stay {
  Stay {
    setting,
    first_day: family.first_month.first_day(),
    care_start: family.care_start(setting),
  }
}

pub fn stay_after_move(date: Date) -> Stay {
  Stay { setting: :residential_care, first_day: date, care_start: date }
}

pub fn Stay.circumstances(self, family: Family) -> Circumstances {
  Circumstances { household: family.household, care_start: @care_start }
}
