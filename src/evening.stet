// The time that a tour has, from leaving the base to the promised return.
import time
import zone { LocalTime, Zone }

// Both ends are on a whole minute, since the plan is printed without seconds.
pub data Evening { leave: Moment, back_by: Moment }
  where leave == leave.round_down(1m) and back_by == back_by.round_down(1m)

// `back_by` is on the next day if it isn't after `leave`. On a night when the clocks change, a time
// can have two meanings, and the evening is then the shorter one, so that the promise holds on
// either reading. Returns none if the evening would end after the year 9999.
pub fn on(
  date: time.Date,
  leave: time.TimeOfDay,
  back_by: time.TimeOfDay,
  local: Zone,
) -> Evening? {
  is_same_day = back_by.ms_since_midnight() > leave.ms_since_midnight()
  last_date = if is_same_day { date } else { try date.plus_days(1) }
  (_, start) = meanings(local, LocalTime { date, time: leave })
  (end, _) = meanings(local, LocalTime { date: last_date, time: back_by })
  Evening { leave: start.round_up(1m), back_by: end.round_down(1m) }
}

// Returns the earliest and the latest instant that a time on the clock could mean.
fn meanings(local: Zone, wall: LocalTime) -> (Moment, Moment) {
  match local.to_moment(wall) {
    :unique(only) => (only, only)
    :ambiguous(earlier, later) | :skipped(earlier, later) => (earlier, later)
  }
}

pub spec fn Evening.is_end_of(self, whole: Evening) -> Bool {
  @leave >= whole.leave and @back_by == whole.back_by
}

// Returns the part of the evening that's still to come, or none if it's over.
pub fn Evening.left_at(self, now: Moment) -> Evening? {
  claim if result is some(rest) { rest.is_end_of(self) }

  // It never starts in the past, and gives up no whole minute that's still to come.
  claim if result is some(rest) {
    rest.leave >= now and (rest.leave == @leave or rest.leave - now < 1m)
  }

  claim (result is not none) == (@leave < @back_by and @back_by - now >= 1m)

  leave = max(@leave, now.round_up(1m))
  if leave < @back_by { Evening { leave, back_by: @back_by } } else { none }
}

pub fn Evening.minutes(self) -> Int { (@back_by - @leave).seconds() / 60 }

// Returns the time that's this many minutes into the evening.
pub fn Evening.at(self, minute: Int) -> Moment { @leave + 1m * minute }
