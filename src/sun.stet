// Says when it's dark enough to photograph an aurora.
import ./sight { Point }

// Nautical twilight ends here. Near midwinter in Lapland that's still hours after "sunset".
const dark_below_degrees = -12.0

// The formulas below count days from noon UTC on 2000-01-01.
const epoch_seconds = 946_728_000

pub fn is_dark(place: Point, at: Moment) -> Bool { altitude(place, at) <= dark_below_degrees }

// Returns the sun's angle above the horizon, in degrees. These are the Astronomical Almanac's short
// formulas, which are good to about 0.01 degrees in this century.
fn altitude(place: Point, at: Moment) -> F64 {
  days = F64(at.seconds() - epoch_seconds) / 86_400.0
  anomaly = radians(357.528 + 0.9856003 * days)
  mean_longitude = 280.460 + 0.9856474 * days
  longitude = radians(mean_longitude + 1.915 * anomaly.sin() + 0.020 * (2.0 * anomaly).sin())
  tilt = radians(23.439 - 0.0000004 * days)

  declination = (tilt.sin() * longitude.sin()).asin()
  right_ascension = (tilt.cos() * longitude.sin()).atan2(longitude.cos())
  sidereal_time = radians(280.46061837 + 360.98564736629 * days + place.longitude)
  hour_angle = sidereal_time - right_ascension

  latitude = place.latitude.to_radians()
  sine = latitude.sin() * declination.sin() + latitude.cos() * declination.cos() * hour_angle.cos()
  sine.clamp(-1.0, 1.0).asin().to_degrees()  // Rounding can pass 1 when the sun is overhead.
}

fn radians(degrees: F64) -> F64 { degrees.floor_mod(360.0).to_radians() }
