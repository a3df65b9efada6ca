// Makes up a forecast server's runs, and says which one each hour should come from.
import random
import ./clouds { Percent }
import ./fake_forecast { FakeRun, Fault, Patch }
import ./helpers { tour_of, utc }
import ./sight { Layer }
import ./tour { Stop, Tour }

// What one run has of one hour: the low cloud on each stop's line, or none if a layer isn't
// published or is broken.
pub data Offer { issued: Moment, covers: List<Percent?>?, is_broken: Bool = false }

pub data History { runs: List<FakeRun>, offers: Map<Moment, List<Offer>> }

pub const places: [Str; 3] = ["Inari", "Kiilopää", "Ivalo"]

// The stops are a degree apart, so their sight lines share no cell.
pub fn three_stops() -> Tour {
  trip = tour_of(places)
  stops = List.filled_by(3, i => Stop { ..trip.stops[i], latitude: 69.0 - F64(i) })
  Tour { ..trip, base: "Ivalo", stops }
}

// The gaps often add up to just 12 hours, or to a second more. The runs are in no order.
pub fn new(edit rng: random.Rng, hours: [Moment]) -> History {
  gaps = [1s, 1h, 6h, 6h, 6h, 11h, 12h, 12h + 1s, 24h * 7]
  var history = History { runs: [], offers: Map.of(hours, hour => (hour, List<Offer>())) }
  var issued = utc("2027-03-01T06:00") - 24h * rng.below(3)
  first_that_breaks = rng.below(4)
  for i in 0..2 + rng.below(5) {
    var run = FakeRun { issued, last_hour: hours[hours.size - 1] - 1h * rng.below(3) }
    for hour in hours {
      if hour > run.last_hour { continue }
      offer = if i >= first_that_breaks and rng.below(5) == 0 {
        break_a_layer(edit rng, edit run, hour)
      } else {
        publish(edit rng, edit run, hour)
      }

      history.offers[hour].push(offer)
    }

    history.runs.push(run)
    issued -= gaps[rng.below(gaps.size)]
  }

  rng.shuffle(edit history.runs)
  history
}

fn break_a_layer(edit rng: random.Rng, edit run: FakeRun, hour: Moment) -> Offer {
  faults = Fault.of_each_kind()
  run.faults[(hour, Layer.all[rng.below(3)])] = faults[rng.below(faults.size)]
  Offer { issued: run.issued, covers: none, is_broken: true }
}

fn publish(edit rng: random.Rng, edit run: FakeRun, hour: Moment) -> Offer {
  if rng.below(6) == 0 {
    run.unpublished.push((hour, Layer.all[rng.below(3)]))
    return Offer { issued: run.issued, covers: none }
  }

  var covers = List<Percent?>()
  for i in 0..3 {
    cover: Percent? = if rng.below(2) == 0 { none } else { min(1 + rng.below(150), 100) }
    run.patches.push(Patch { layer: :low, south: 68.7 - F64(i), north: 69.3 - F64(i), cover, hour })
    covers.push(cover)
  }

  Offer { issued: run.issued, covers }
}

fn Offer.scores(self) -> Int? { (try @covers).count(cover => cover is not none) }

// Returns when the hour's leading run was issued.
fn History.leading(self, hour: Moment) -> Moment? {
  @offers[hour].filter(offer => (offer.scores() else 0) > 0).map(offer => offer.issued).max()
}

pub fn History.is_too_old(self, issued: Moment, hour: Moment) -> Bool {
  @leading(hour) is some(leading) and issued < leading - 12h
}

// Says whether a broken run comes before the hour has a leading run.
pub fn History.costs_the_forecast(self, hour: Moment) -> Bool {
  leading = @leading(hour)
  @offers[hour].any(offer => offer.is_broken and offer.issued >= (leading else offer.issued))
}

pub fn History.best(self, hour: Moment) -> Offer? {
  whole = @offers[hour].filter(offer => offer.covers is not none)
  recent = whole.filter(offer => not @is_too_old(offer.issued, hour))
  recent.max_by(offer => (offer.scores() else 0, offer.issued))
}
