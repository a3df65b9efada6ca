// The road server, and what it says of each road.
import error
import json { Json }
import settings
import time
import unicode
import web
import ./evening { Evening }
import ./retries

pub type DrivingMinutes = Int where it >= 1, "must be at least 1"

// A closure with no `until` lasts until further notice.
pub data Closure { from: Moment, until: Moment? = none, reason: Text? = none }
  where (until else from) >= from, "a closure can't end before it begins"

// A road joins two places, and takes the same time each way. `closures` has no default, so that a
// reply that leaves them out isn't taken to mean that the road is open.
pub data Road { name: Text, from: Text, to: Text, minutes: DrivingMinutes, closures: List<Closure> }

pub fn Closure.overlaps(self, start: Moment, end: Moment) -> Bool {
  @from < end and (@until else end) > start
}

pub spec fn Road.is_closed_at(self, at: Moment) -> Bool {
  any closure in @closures {
    closure.from <= at and (if closure.until is some(reopens) { at < reopens } else { true })
  }
}

// Says whether the road is open all the way from `start` until `end`.
pub fn Road.is_open(self, start: Moment, end: Moment) -> Bool {
  claim if result {
    every at: Moment {
      if start <= at < end { not @is_closed_at(at) }
    }
  }

  not @closures.any(closure => closure.overlaps(start, end))
}

// The guide knows a road by its name and its two ends, in either order.
fn Road.key(self) -> RoadKey { (spelling(@name), in_order(spelling(@from), spelling(@to))) }

type RoadKey = (Text, (Text, Text))

// The blanks go first, since one could keep a letter apart from its accent.
fn spelling(name: Str) -> Text {
  claim result == unicode.name_key(visible_part(name))

  unicode.name_key(Text.from_chars(name.char_list().filter(c => not is_blank(c))))
}

const braille_space = '\u{2800}'

// Says whether it's a space or an invisible mark.
fn is_blank(c: Char) -> Bool {
  c.is_space()
    or c == braille_space
    or unicode.is_default_ignorable(c)
    or unicode.category(c) is :control | :format
}

fn in_order(take one: Text, take other: Text) -> (Text, Text) {
  if one <= other { (one, other) } else { (other, one) }
}

// Two entries are one road just when a guide would take them for one, whatever their case, their
// spaces, their invisible marks or the encoding of their accents.
claim every one: Road, other: Road { (one.key() == other.key()) == one.reads_like(other) }

spec fn Road.reads_like(self, other: Road) -> Bool {
  reads_the_same(@name, other.name)
    and ((reads_the_same(@from, other.from) and reads_the_same(@to, other.to))
      or (reads_the_same(@from, other.to) and reads_the_same(@to, other.from)))
}

// These three say again what `spelling` and `is_blank` do, and mustn't call them, or a slip in
// those would still be proved. It's `name_key` that overlooks case and the encoding of accents.
spec fn reads_the_same(one: Str, other: Str) -> Bool {
  unicode.name_key(visible_part(one)) == unicode.name_key(visible_part(other))
}

spec fn visible_part(name: Str) -> Text {
  Text.from_chars(name.char_list().filter(c => is_visible(c)))
}

spec fn is_visible(c: Char) -> Bool {
  not c.is_space()
    and c != '\u{2800}'
    and not unicode.is_default_ignorable(c)
    and unicode.category(c) is not :control | :format
}

spec fn Road.joins_the_places_of(self, other: Road) -> Bool {
  (@from == other.from and @to == other.to) or (@from == other.to and @to == other.from)
}

spec fn Road.is_as_strict_as(self, other: Road) -> Bool {
  @minutes >= other.minutes and every closure in other.closures { @closures.has(closure) }
}

// Makes one road of any that's listed more than once, as it might be for each direction. Otherwise
// a route could take the entry that doesn't mention a closure.
fn merged(listed: [Road]) -> List<Road> {
  // **No closure is lost,** whichever entry it was on, and no road is made quicker.
  claim every kept in result {
    every road in listed {
      if kept.key() == road.key() { kept.is_as_strict_as(road) }
    }
  }

  // No road is made up or left out.
  claim every kept in result {
    any road in listed { kept.key() == road.key() and kept.joins_the_places_of(road) }
  }

  claim every road in listed {
    any kept in result { kept.key() == road.key() and kept.joins_the_places_of(road) }
  }

  // Ends that are spelled differently stay apart, since they may be two places.
  strictest = strictest_by_key(listed)
  var roads = Map<(RoadKey, (Text, Text)), Road>()
  for i, road in listed {
    invariant every id, kept in roads {
      id == (kept.key(), in_order(kept.from, kept.to))
        and strictest.get(id.0) is some(whole)
        and kept.minutes == whole.minutes
        and kept.closures == whole.closures
    }

    invariant every _, kept in roads {
      any earlier in listed[..i] {
        kept.name == earlier.name and kept.from == earlier.from and kept.to == earlier.to
      }
    }

    invariant every earlier in listed[..i] {
      roads.has((earlier.key(), in_order(earlier.from, earlier.to)))
    }

    id = (road.key(), in_order(road.from, road.to))
    if roads.has(id) { continue }
    whole = strictest[id.0]
    roads[id] = Road { ..road, minutes: whole.minutes, closures: whole.closures }
  }

  roads.values()
}

fn strictest_by_key(listed: [Road]) -> Map<RoadKey, Road> {
  claim every road in listed {
    result.get(road.key()) is some(kept) and kept.is_as_strict_as(road)
  }

  var roads = Map<RoadKey, Road>()
  for i, road in listed {
    invariant every earlier in listed[..i] {
      roads.get(earlier.key()) is some(kept) and kept.is_as_strict_as(earlier)
    }

    key = road.key()
    roads[key] = if roads.get(key) is some(earlier) { earlier.joined_with(road) } else { road }
  }

  roads
}

fn Road.joined_with(self, again: Road) -> Road {
  claim result.is_as_strict_as(self) and result.is_as_strict_as(again)

  known = Set.of(@closures)
  closures = @closures + again.closures.filter(closure => not known.has(closure))
  Road { ..self, minutes: max(@minutes, again.minutes), closures }
}

pub type Server { api: retries.Client }

pub fn from_settings() -> Server {
  url = settings.url("ROADS_URL") else fail error.bad_request("ROADS_URL isn't set")
  Server { api: retries.Client("roads", web.site(url)) }
}

data RoadList { roads: List<Road> }
RoadList is Json

pub fn Server.roads(self, night: Evening) -> List<Road> {
  claim if succeeds {
    any web.Response.parse_json<RoadList>(_) returned reply { result == merged(reply.roads) }
  }

  // Unlike a Moment's own text, these stop at the end of the year 9999, as RFC 3339 does.
  (from, until) = (time.format(night.leave), time.format(night.back_by))
  merged(@api.get_json<RoadList>("/roads?from={from}&until={until}").roads)
}
