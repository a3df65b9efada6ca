import ./helpers { closed, tonight }

fn road_with(closure: Closure) -> Road {
  Road { name: "E75", from: "Base", to: "Fell", minutes: 30, closures: [closure] }
}

test "a drive may end as a closure begins, or begin as it ends, but not a minute closer" {
  road = road_with(Closure { from: tonight("19:00"), until: tonight("20:00") })
  expect road.is_open(tonight("18:30"), tonight("19:00"))
  expect not road.is_open(tonight("18:31"), tonight("19:01"))
  expect not road.is_open(tonight("18:00"), tonight("21:00"))
  expect not road.is_open(tonight("19:59"), tonight("20:29"))
  expect road.is_open(tonight("20:00"), tonight("20:30"))
}

test "no drive spans a closure that ends as it begins" {
  road = road_with(closed("19:00", "19:00"))
  expect not road.is_open(tonight("18:45"), tonight("19:15"))
  expect road.is_open(tonight("18:30"), tonight("19:00"))
  expect road.is_open(tonight("19:00"), tonight("19:30"))
}

test "a closure with no end never reopens" {
  road = road_with(Closure { from: tonight("19:00") })
  expect road.is_open(tonight("18:30"), tonight("19:00"))
  expect not road.is_open(tonight("19:00") + 9_000h, tonight("19:30") + 9_000h)
}

test "only roads with the same name and the same two ends are merged" {
  (early, late) = (closed("18:00", "19:00"), closed("20:00", "21:00"))
  first = road_with(early)
  others: List<Road> = [Road { ..first, name: "the old road" }, Road { ..first, to: "Lake" }]
  back = Road { ..first, from: "Fell", to: "Base", minutes: 25, closures: [late, early] }
  expect merged([first] + others + [back]) == [Road { ..first, closures: [early, late] }] + others
}

fn ends(road: Road) -> Set<Text> { Set.of([road.from, road.to]) }

test "a closure holds however its entry spells the road, and no road's ends are changed" {
  spellings: [Str] = ["Kiilopää", "KIILOPÄÄ", " Kiilopää\u{a0}", "Kiilopa\u{308}a\u{308}"]
  open = Road { name: "Kiilopää", from: "Kiilopää", to: "Lake", minutes: 30, closures: [] }
  var shut = Road { ..open, name: each(spellings), closures: [closed("18:00", "19:00")] }
  (shut.from, shut.to) = (each(spellings), each("Lake", "LAKE"))
  if each(true, false) { swap(edit shut.from, edit shut.to) }

  listed = if each(true, false) { [open, shut] } else { [shut, open] }
  network = merged(listed)
  expect network.all(road => road.closures == shut.closures)
  expect network.map(ends)
    == listed.first_items(if ends(shut) == ends(open) { 1 } else { 2 }).map(ends)
}
