// The time that a tour has, from leaving the base to the promised return.
import time
import zone { LocalTime, Zone }

const max_lateness = 12h

// With --from, a --back-by that has just passed would otherwise be taken for tomorrow's.
const max_length_when_out = 20h

// Both ends are on a whole minute, since the plan is printed without seconds.
pub data Evening { leave: Moment, back_by: Moment }
  where leave == leave.round_down(1m) and back_by == back_by.round_down(1m)

// The evening as the command line gives it. `is_out` says that it has a --from, even at the base.
pub data Request { leave: time.TimeOfDay, back_by: time.TimeOfDay, date: time.Date?, is_out: Bool }

pub table Refusal | message: LogLine {
  same_time       | "--leave and --back-by are the same time"
  too_long        | "--back-by is over 20 hours after --leave: if it has passed, give a new one"
  not_under_way   | "--leave is still to come: give --date to plan ahead with --from"
  too_far_ahead   | "--date is too far ahead"
}

// Returns the whole evening that was asked for, including any of it that has passed.
pub fn Request.resolve(self, now: Moment, local: Zone) -> Evening {
  if @leave == @back_by { fail Refusal.same_time }
  if @is_out and length_on_the_clock(@leave, @back_by) > max_length_when_out {
    fail Refusal.too_long
  }

  date = @date else day_of_leaving(now, @leave, @back_by, local)

  // A guide who's out after --back-by mustn't be given the next evening's plan.
  if @is_out and @date is none and now < start(date, @leave, local) { fail Refusal.not_under_way }
  on(date, @leave, @back_by, local) else fail Refusal.too_far_ahead
}

// `back_by` is on the next day if it isn't after `leave`. When the clocks go back, a time can come
// twice, and the evening is then the shorter one, so that the promise holds on either reading. When
// they go forward, a skipped `back_by` is the moment of the jump, and a skipped `leave` is as
// `start` says. Returns none if the evening would end after the year 9999.
fn on(date: time.Date, leave: time.TimeOfDay, back_by: time.TimeOfDay, local: Zone) -> Evening? {
  last_date = if is_before(leave, back_by) { date } else { try date.plus_days(1) }
  end = first_reaches(local, LocalTime { date: last_date, time: back_by })
  Evening { leave: start(date, leave, local).round_up(1m), back_by: end.round_down(1m) }
}

// Returns the instant that `leave` means, before it's rounded to a whole minute. The guide can't
// leave any earlier, so a time with two readings gets the later one, and the plan can be followed
// whichever was meant. For a skipped time, that's as if the clocks hadn't changed yet.
fn start(date: time.Date, leave: time.TimeOfDay, local: Zone) -> Moment {
  match local.to_moment(LocalTime { date, time: leave }) {
    :unique(latest) | :ambiguous(_, latest) | :skipped(_, latest) => latest
  }
}

// Returns yesterday if its evening is still under way, and otherwise today. It's under way until
// the clock first shows `back_by` or skips past it.
fn day_of_leaving(
  now: Moment,
  leave: time.TimeOfDay,
  back_by: time.TimeOfDay,
  local: Zone,
) -> time.Date {
  today = local.to_local(now).date
  has_reached_back_by = now >= first_reaches(local, LocalTime { date: today, time: back_by })
  if is_before(leave, back_by) or has_reached_back_by { return today }
  today.plus_days(-1) else panic("the clock is past the year 0")
}

// Returns the time from `leave` to the next `back_by`, as if the clocks never changed.
fn length_on_the_clock(leave: time.TimeOfDay, back_by: time.TimeOfDay) -> Duration {
  1ms * (back_by.ms_since_midnight() - leave.ms_since_midnight()).floor_mod(24h.ms())
}

fn is_before(one: time.TimeOfDay, other: time.TimeOfDay) -> Bool {
  one.ms_since_midnight() < other.ms_since_midnight()
}

// Returns the instant when the clock first shows a time, or skips past it.
fn first_reaches(local: Zone, wall: LocalTime) -> Moment {
  match local.to_moment(wall) {
    :unique(first) | :ambiguous(first, _) => first
    :skipped(earlier, _) => local.next_change(earlier) else panic("only a change skips a time")
  }
}

pub spec fn Evening.is_end_of(self, whole: Evening) -> Bool {
  @leave >= whole.leave and @back_by == whole.back_by
}

// Returns the part of the evening that's still to come, or none if it's over.
pub fn Evening.left_at(self, now: Moment) -> Evening? {
  claim if result is some(rest) { rest.is_end_of(self) }

  // It never starts in the past, and gives up no whole minute that's still to come.
  claim if result is some(rest) {
    rest.leave >= now and (rest.leave == @leave or rest.leave - now < 1m)
  }

  claim (result is not none) == (@leave < @back_by and @back_by - now >= 1m)

  leave = max(@leave, now.round_up(1m))
  if leave < @back_by { Evening { leave, back_by: @back_by } } else { none }
}

// Adds the time that a late way home may take.
pub fn Evening.with_overtime(self) -> Evening {
  claim result.leave == @leave and result.back_by == @back_by + 12h

  Evening { leave: @leave, back_by: @back_by + max_lateness }
}

pub fn Evening.minutes(self) -> Int { (@back_by - @leave).seconds() / 60 }

// Returns the time that's this many minutes into the evening.
pub fn Evening.at(self, minute: Int) -> Moment { @leave + 1m * minute }
