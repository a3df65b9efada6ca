// The road server, and what it says of each road.
import error
import json { Json }
import settings
import web
import ./evening { Evening }

pub type DrivingMinutes = Int where it >= 1, "must be at least 1"

// A closure with no `until` lasts until further notice.
pub data Closure { from: Moment, until: Moment? = none, reason: Text? = none }
  where (until else from) >= from, "a closure can't end before it begins"

// A road joins two places, and takes the same time each way. `closures` has no default, so that a
// reply that leaves them out isn't taken to mean that the road is open.
pub data Road { name: Text, from: Text, to: Text, minutes: DrivingMinutes, closures: List<Closure> }

pub fn Closure.overlaps(self, start: Moment, end: Moment) -> Bool {
  @from < end and (@until else end) > start
}

pub spec fn Road.is_closed_at(self, at: Moment) -> Bool {
  any closure in @closures {
    closure.from <= at and (if closure.until is some(reopens) { at < reopens } else { true })
  }
}

// Says whether the road is open all the way from `start` until `end`.
pub fn Road.is_open(self, start: Moment, end: Moment) -> Bool {
  claim if result {
    every at: Moment {
      if start <= at < end { not @is_closed_at(at) }
    }
  }

  not @closures.any(closure => closure.overlaps(start, end))
}

pub type Server { api: web.Client }

pub fn from_settings() -> Server {
  url = settings.url("ROADS_URL") else fail error.bad_request("ROADS_URL isn't set")
  Server { api: web.Client { site: web.site(url), retry: web.Retry { max_attempts: 3 } } }
}

data RoadList { roads: List<Road> }
RoadList is Json

pub fn Server.roads(self, night: Evening) -> List<Road> {
  @api.get_json<RoadList>("/roads?from={night.leave}&until={night.back_by}").roads
}
