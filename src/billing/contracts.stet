// A contract's terms, and how they turn time worked into time charged.
import json { Json }
import ./calendar { OfficeHours }

pub type Minutes = Int where 0 <= it <= 10_000_000
pub type MinutesOfDay = Int where 0 <= it <= 1_440
pub type Increment = Int where 1 <= it <= 1_440

// How many minutes are charged for every 100 that are worked.
pub type Rate = Int where 100 <= it <= 1_000

pub type Rounding = up | nearest | down

// Whether the client's part of a fix that's shared with other clients is rounded like any other
// work, or added up over the ticket's month and charged to the minute, with no minimum.
pub type SharedWork = rounded | exact

pub data Contract {
  retainer_minutes: Minutes,
  hard_cap_minutes: Minutes? = none,
  join_gap_minutes: MinutesOfDay = 10,
  increment_minutes: Increment = 15,
  rounding: Rounding = :up,
  minimum_minutes: MinutesOfDay = 0,
  shared_work: SharedWork = :exact,
  rush_percent: Rate = 100,
  after_hours_percent: Rate = 100,
  office_hours: OfficeHours = OfficeHours {},
}
  where (hard_cap_minutes else retainer_minutes) >= retainer_minutes,
    "can't have a hard cap below its retainer"

pub Contract is Json

// Whether a ticket's blocks are rounded by their running total, and not each alone. rounding.stet
// does both.
pub fn Contract.has_running_total(self, is_shared: Bool) -> Bool {
  is_shared and @shared_work is :exact
}

// Half a minute goes up.
pub fn nearest_minute(seconds: Size) -> Size {
  claim -30 < result * 60 - seconds <= 30
  claim result == rounded_to_minute(seconds)

  (seconds + 30) / 60
}

pub spec fn rounded_to_minute(seconds: Int) -> Int { (seconds + 30) / 60 }

// Rounds a block whose ticket has no running total. It goes to the nearest minute first, so that a
// stray second doesn't cost a whole increment, and a timer that was started by mistake is free.
pub fn Contract.round_alone(self, seconds: Size) -> Size {
  spec worked = rounded_to_minute(seconds)
  claim if worked == 0 { result == 0 } else { result >= @minimum_minutes }
  claim result == @minimum_minutes or result % @increment_minutes == 0

  // Apart from the minimum, neither side gains as much as one increment.
  claim result > worked - @increment_minutes
  claim result < worked + @increment_minutes or result == @minimum_minutes

  // Rounding goes the contract's way. With `nearest`, a tie goes up.
  claim match @rounding {
    :up => result >= worked
    :down => result <= worked or result == @minimum_minutes
    :nearest => 2 * (worked - result) < @increment_minutes
      and (2 * (result - worked) <= @increment_minutes or result == @minimum_minutes)
  }

  claim result == @rounded_alone(seconds)

  minutes = nearest_minute(seconds)
  if minutes == 0 { return 0 }
  step = @increment_minutes
  steps = match @rounding {
    :up => minutes.ceil_div(step)
    :nearest => (minutes + step / 2) / step
    :down => minutes / step
  }

  max(steps * step, @minimum_minutes)
}

// The same rule in exact arithmetic, by what's over the last whole increment.
pub spec fn Contract.rounded_alone(self, seconds: Int) -> Int {
  minutes = rounded_to_minute(seconds)
  if minutes == 0 { return 0 }
  over = minutes % @increment_minutes
  goes_up = match @rounding {
    :up => over > 0
    :nearest => 2 * over >= @increment_minutes
    :down => false
  }

  max(minutes - over + if goes_up { @increment_minutes } else { 0 }, @minimum_minutes)
}

pub proof fn less_work_never_rounds_to_more(contract: Contract, less: Size, more: Size) {
  require less <= more
  claim contract.round_alone(less) <= contract.round_alone(more)
  claim nearest_minute(less) <= nearest_minute(more)
}

pub data Rates { office: Rate, after_hours: Rate }

pub fn Contract.rates(self, is_rush: Bool) -> Rates {
  claim result.office == if is_rush { @rush_percent } else { 100 }

  // After hours, the higher rate applies, and not both.
  claim result.after_hours
    == if is_rush { max(@rush_percent, @after_hours_percent) } else { @after_hours_percent }

  office: Rate = if is_rush { @rush_percent } else { 100 }
  Rates { office, after_hours: max(office, @after_hours_percent) }
}

// A fraction of a minute is dropped, in the client's favor.
pub fn Rates.charge(self, office_minutes: Size, after_hours_minutes: Size) -> Size {
  spec minutes = office_minutes + after_hours_minutes
  claim minutes <= result and result * 100 <= minutes * max(@office, @after_hours)

  spec hundredths = office_minutes * @office + after_hours_minutes * @after_hours
  claim hundredths - 100 < result * 100 <= hundredths

  (office_minutes * @office + after_hours_minutes * @after_hours) / 100
}
