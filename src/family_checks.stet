// Refuses a family whose entries can't be right. family_faults.stet has the claims' wording.
part of family

// Fails with the first fault that it finds.
internal fn Family.check_all(self) fails Mistake | BadMove {
  claim fails == (@has_mistake() or @has_bad_move())

  @check_facts()
  @check_move()
}

// Each of these would make the estimate wrong without anyone noticing.
pub type Mistake =
  | second_home(asset: Text)
  | own_co_owner(asset: Text)
  | repeated_co_owner(asset: Text, name: Text)
  | in_the_future(what: Text, date: Date)
  | born_too_long_ago(name: Text, born: Date)
  | moves_out_before_birth(name: Text, moves_out: Date, born: Date)

Mistake is Shown {
  fn text(self) -> Text {
    match self {
      :second_home(asset) => "{asset} is a second home, so its kind has to be other_property"
      :own_co_owner(asset) => "he's listed as a co-owner of {asset}, but his share is his_parts"
      :repeated_co_owner(asset, name) => "{name} is listed twice as a co-owner of {asset}"
      :in_the_future(what, date) => "{what} is dated {date}, which is after first_month"
      :born_too_long_ago(name, born) =>
        "the birth of {name} is dated {born}, which is more than {max_age} years before first_month"
      :moves_out_before_birth(name, moves_out, born) =>
        "{name} moves out on {moves_out}, which is before being born on {born}"
    }
  }
}

// This is `check_facts`, under the name that other programs know. It doesn't look at a planned
// move, for which they have `check_move`.
pub fn Family.check(self) fails Mistake {
  claim fails == @has_mistake()

  @check_facts()
}

// Checks all but the planned move, and fails with the first mistake that it finds.
fn Family.check_facts(self) fails Mistake {
  claim fails == @has_mistake()

  if @assets.filter(asset => asset.kind is :home) is [_, second, ..] {
    fail Mistake.second_home(second.name)
  }

  for asset in @assets {
    if asset.joint is some(joint) and joint.co_owners.any(owner => @is_parent(owner.name)) {
      fail Mistake.own_co_owner(asset.name)
    }

    if asset.joint is some(joint) and repeated_name(joint.co_owners) is some(name) {
      fail Mistake.repeated_co_owner(asset.name, name)
    }

    if asset.acquired is some(date) { @check_past("acquiring {asset.name}", date) }
  }

  for gift in @gifts { @check_past("the gift to {gift.to}", gift.date) }
  for resident in @household { @check_resident(resident) }
  for setting in Setting.all {
    @check_past("the start of {setting.title}", @care_start(setting))
  }
}

fn Family.is_parent(self, name: Str) -> Bool { unicode.name_key(name) == unicode.name_key(@parent) }

fn repeated_name(owners: [CoOwner]) -> Text? {
  claim (result is none) == are_distinct(owners)

  var seen = Set<Text>()
  for owner in owners {
    if not seen.add(unicode.name_key(owner.name)) { return owner.name }
  }

  none
}

fn Family.check_past(self, what: Str, date: Date) {
  claim fails == @is_future(date)

  if date.year_month() > @first_month { fail Mistake.in_the_future(what, date) }
}

// A resident who would be older than this, in years, has a mistyped date of birth.
const max_age = 120

fn Family.check_resident(self, resident: Resident) {
  claim fails == (@is_future(resident.born) or not @is_possible(resident))

  @check_past("the birth of {resident.name}", resident.born)
  if resident.born.year_month().months_until(@first_month) > 12 * max_age {
    fail Mistake.born_too_long_ago(resident.name, resident.born)
  }

  if resident.moves_out is some(date) and date < resident.born {
    fail Mistake.moves_out_before_birth(resident.name, date, resident.born)
  }
}

// These aren't Mistakes, so that a caller who forecasts no move needn't handle them.
pub type BadMove =
  | too_early(date: Date)
  | before_home_care(date: Date, started: Date)
  | already_moved(date: Date, started: Date)

BadMove is Shown {
  fn text(self) -> Text {
    match self {
      :too_early(date) => "planned_move is {date}, which isn't after the first day of first_month"
      :before_home_care(date, started) =>
        "planned_move is {date}, which is before home care started on {started}"
      :already_moved(date, started) =>
        "planned_move is {date}, but residential care already started on {started}"
    }
  }
}

pub fn Family.check_move(self) fails BadMove {
  claim fails == @has_bad_move()

  date = @planned_move else return
  if date <= @first_month.first_day() { fail BadMove.too_early(date) }
  if @home_care.started is some(started) and date < started {
    fail BadMove.before_home_care(date, started)
  }

  if @residential_care.started is some(started) { fail BadMove.already_moved(date, started) }
}
