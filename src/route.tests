import ./helpers { at_base, closed, evening_of, outlook_of, road, tonight, tour_of }

fn fair_evening() -> Conditions {
  Conditions {
    trip: tour_of(["Fell", "Lake"]),
    night: evening_of("18:00", "20:00"),
    network: [road("Base", "Fell", 30), road("Base", "Lake", 30)],
    skies: outlook_of("18:00", [[80, 80], [80, 80]]),
  }
}

fn step(start: Str, end: Str, from: Str, to: Str, activity: Activity) -> Step {
  Step { start: tonight(start), end: tonight(end), from, to, activity }
}

// This has no minute to spare anywhere.
fn out_and_back() -> List<Step> {
  visit = Visit { stop: 0, photo_start: tonight("18:45"), photo_minutes: 35 }
  [
    step("18:00", "18:30", "Base", "Fell", :drive(0)),
    step("18:30", "19:30", "Fell", "Fell", :visit(visit)),
    step("19:30", "20:00", "Fell", "Base", :drive(0)),
  ]
}

test "a route that only just keeps every rule is accepted" {
  var conditions = fair_evening()
  conditions.network[0].closures = [closed("18:30", "19:30")]
  expect checked(at_base(conditions), out_and_back(), conditions)?.steps == out_and_back()
}

test "the same route is refused if any one condition is a little worse" {
  var conditions = fair_evening()
  match each(0..10) {
    0 => conditions.night.leave = tonight("18:01")
    1 => conditions.night.back_by = tonight("19:59")
    2 => conditions.network[0].minutes = 31
    3 => conditions.network[0].closures = [closed("19:59", "21:00")]
    4 => conditions.trip.set_up_minutes = 16
    5 => conditions.trip.pack_minutes = 11
    6 => conditions.trip.min_photo_minutes = 36
    7 => conditions.skies = outlook_of("18:00", [[80, 80], [none, 80]])
    8 => conditions.trip.stops[0].longitude = -60.0  // It's still twilight there.
    else => conditions.trip.base = "Lake"
  }

  expect checked(at_base(conditions), out_and_back(), conditions) is none
}

test "steps that don't make a journey are refused" {
  var steps = out_and_back()
  match each(0..7) {
    0 => steps.clear()
    1 => steps.truncate(2)
    2 => steps[2] = step("19:29", "19:59", "Fell", "Base", :drive(0))
    3 => steps[2] = step("19:30", "20:00", "Lake", "Base", :drive(1))
    4 => steps[2].activity = :drive(1)
    5 => steps[2].activity = :drive(2)
    else => steps[1].activity =
      :visit(Visit { stop: 1, photo_start: tonight("18:45"), photo_minutes: 35 })
  }

  expect checked(at_base(fair_evening()), steps, fair_evening()) is none
}

test "a route has to begin where the van is, once it's there, and not visit a skipped place" {
  steps = copy out_and_back()[1..]
  var start = Start { at: tonight("18:30"), place: "Fell", skipped: ["Lake", "Base"] }
  expect checked(start, steps, fair_evening())?.start == start

  match each(0..4) {
    0 => start.at = tonight("18:31")
    1 => start.at = tonight("17:59")
    2 => start.place = "Base"
    else => start.skipped.push("Fell")
  }

  expect checked(start, steps, fair_evening()) is none
}

test "cameras that are out have to be used or packed at once, with the full time to pack" {
  minute = Visit { stop: 0, photo_start: tonight("19:19"), photo_minutes: 1 }
  var start = Start { at: tonight("19:19"), place: "Fell", cameras_out: true }
  first = each(
    step("19:19", "19:30", "Fell", "Fell", :carry_on(minute)),
    step("19:19", "19:29", "Fell", "Fell", :pack),
  )
  var steps: List<Step> = [first, out_and_back()[2]]
  expect checked(start, steps, fair_evening()) is not none

  match each(0..8) {
    0 => start.cameras_out = false
    1 => start.at = tonight("19:18")
    2 => steps[0].end -= 1m
    3 => steps = [step("19:19", "19:49", "Fell", "Base", :drive(0))]
    4 => steps = [Step { ..steps[0], to: "Base" }]
    5 => steps[0].activity = :carry_on(Visit { ..minute, photo_minutes: 0 })
    6 => steps[0].activity = :carry_on(Visit { ..minute, photo_start: tonight("19:18") })
    else => {
      start.skipped = ["Fell"]
      steps[0] = step("19:19", "19:30", "Fell", "Fell", :carry_on(minute))
    }
  }

  expect checked(start, steps, fair_evening()) is none
}

test "cameras that have been packed have to be set up again" {
  var steps = out_and_back()
  steps[1].activity = :carry_on(Visit { stop: 0, photo_start: tonight("18:30"), photo_minutes: 50 })
  expect checked(at_base(fair_evening()), steps, fair_evening()) is none
}

test "a late way home is late by a minute to 12 hours, and is no other kind of route" {
  late = each(-1m, 0m, 1m, 90s, 12h, 12h + 1m)
  end = tonight("20:00") + late
  steps: List<Step> = [
    Step { start: end - 30m, end, from: "Fell", to: "Base", activity: :drive(0) },
  ]
  start = Start { at: tonight("19:00"), place: "Fell" }
  expect (checked_as_late(start, steps, fair_evening()) is not none) == (late == 1m or late == 12h)
  expect (checked(start, steps, fair_evening()) is not none) == (late <= 0m)
}

test "being late excuses no closed road, unpacked camera or photography" {
  var conditions = fair_evening().until(tonight("19:00"))
  var start = Start { at: tonight("18:30"), place: "Fell" }
  var steps = copy out_and_back()[2..]
  expect checked_as_late(start, steps, conditions)?.end() == tonight("20:00")

  match each(0..4) {
    0 => conditions.network[0].closures = [closed("19:59", "21:00")]
    1 => start.cameras_out = true
    2 => steps = copy out_and_back()[1..]
    else => steps.clear()
  }

  expect checked_as_late(start, steps, conditions) is none
}
