// The guide's tour file, which has what stays the same from one evening to the next.
import json { Json }
import ./clouds { Percent }
import ./sight

pub type Minutes = Int where 0 <= it <= 1440, "must be from 0 to 1440"

// `place` is the road server's name for it. A place with two views is listed twice.
pub data Stop {
  place: Text,
  latitude: sight.Latitude,
  longitude: sight.Longitude,
  bearing: sight.Bearing,
  elevation: sight.Elevation,
}

pub data Tour {
  time_zone: Text = "Europe/Helsinki",
  base: Text,
  set_up_minutes: Minutes,
  pack_minutes: Minutes,
  min_photo_minutes: Minutes = 30,  // No visit is shorter than this.
  min_clear_percent: Percent = 30,  // A cloudier view isn't worth setting up for.
  stops: List<Stop>,
}
  where not stops.is_empty(), "needs at least one stop",
    min_photo_minutes > 0, "min_photo_minutes must be at least 1",
    min_clear_percent > 0, "min_clear_percent must be at least 1"

pub Tour is Json

pub fn Tour.has_stop_at(self, place: Str) -> Bool { @stops.any(stop => stop.place == place) }

pub fn Stop.point(self) -> sight.Point {
  sight.Point { latitude: @latitude, longitude: @longitude }
}

pub fn Stop.sight_line(self) -> sight.Line { sight.line(@point(), @bearing, @elevation) }
