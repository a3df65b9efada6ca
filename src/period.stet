// The time that a part of the page covers, which decides how the times in that part are written.
import zone { Zone }

pub data Period { local: read Zone, start: Moment, end: Moment, shows_weekdays: Bool = false }

pub fn Period.span(self, from: Moment, until: Moment) -> Text { "{@time(from)}-{@time(until)}" }

pub fn Period.time(self, at: Moment) -> Text {
  weekday = if @shows_weekdays and @has_come_round_by(at) { "%a " } else { "" }
  label = if @do_the_clocks_change() { " %Z" } else { "" }
  format_without_date("{weekday}%H:%M{label}", at, @local)
}

// Says whether it's 24 hours or more after the start, by the clock.
fn Period.has_come_round_by(self, at: Moment) -> Bool {
  jump = 1s * (@local.offset_at(at).seconds - @local.offset_at(@start).seconds)
  at - @start + jump >= 24h
}

fn Period.do_the_clocks_change(self) -> Bool { @local.offset_at(@start) != @local.offset_at(@end) }

// A late return may be after the year 9999, which `format` can't show. So this formats the same
// time of the week in 1970, with the offset that the real time has.
fn format_without_date(pattern: Str, at: Moment, local: Zone) -> Text {
  time_of_week = Moment.epoch() + (at - at.round_down(24h * 7))
  local.offset_at(at).format(pattern, time_of_week)
}
