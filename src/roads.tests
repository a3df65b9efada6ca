import random
import ./helpers { closed, tonight }

fn road_with(closure: Closure) -> Road {
  Road { name: "E75", from: "Base", to: "Fell", minutes: 30, closures: [closure] }
}

test "a drive may end as a closure begins, or begin as it ends, but not a minute closer" {
  road = road_with(Closure { from: tonight("19:00"), until: tonight("20:00") })
  expect road.is_open(tonight("18:30"), tonight("19:00"))
  expect not road.is_open(tonight("18:31"), tonight("19:01"))
  expect not road.is_open(tonight("18:00"), tonight("21:00"))
  expect not road.is_open(tonight("19:59"), tonight("20:29"))
  expect road.is_open(tonight("20:00"), tonight("20:30"))
}

test "no drive spans a closure that ends as it begins" {
  road = road_with(closed("19:00", "19:00"))
  expect not road.is_open(tonight("18:45"), tonight("19:15"))
  expect road.is_open(tonight("18:30"), tonight("19:00"))
  expect road.is_open(tonight("19:00"), tonight("19:30"))
}

test "a closure with no end never reopens" {
  road = road_with(Closure { from: tonight("19:00") })
  expect road.is_open(tonight("18:30"), tonight("19:00"))
  expect not road.is_open(tonight("19:00") + 9_000h, tonight("19:30") + 9_000h)
}

test "only roads with the same name and the same two ends are merged" {
  (early, late) = (closed("18:00", "19:00"), closed("20:00", "21:00"))
  first = road_with(early)
  others: List<Road> = [Road { ..first, name: "the old road" }, Road { ..first, to: "Lake" }]
  back = Road { ..first, from: "Fell", to: "Base", minutes: 25, closures: [late, early] }
  expect merged([first] + others + [back]) == [Road { ..first, closures: [early, late] }] + others
}

fn ends(road: Road) -> Set<Text> { Set.of([road.from, road.to]) }

test "a closure holds however its entry spells the road, and no road's ends are changed" {
  spellings: [Str] = ["Kiilopää", "KIILOPÄÄ", " Kiilopää\u{a0}", "Kiilopa\u{308}a\u{308}"]
  open = Road { name: "Kiilopää", from: "Kiilopää", to: "Lake", minutes: 30, closures: [] }
  var shut = Road { ..open, name: each(spellings), closures: [closed("18:00", "19:00")] }
  (shut.from, shut.to) = (each(spellings), each("Lake", "LAKE"))
  if each(true, false) { swap(edit shut.from, edit shut.to) }

  listed = if each(true, false) { [open, shut] } else { [shut, open] }
  network = merged(listed)
  expect network.all(road => road.closures == shut.closures)
  expect network.map(ends)
    == listed.first_items(if ends(shut) == ends(open) { 1 } else { 2 }).map(ends)
}

// Returns every space, and every character that has no shape of its own.
fn blanks() -> List<Char> {
  var found: List<Char> = ['\u{2800}']
  for property in ["White_Space", "Default_Ignorable_Code_Point", "Control", "Format"] {
    ranges = unicode.property_ranges(property) else panic("it's a property")
    for range in ranges.chunks(2) {
      for code in range[0]..=range[1] { found.push(Char(u32(code))) }
    }
  }

  found
}

fn fell_road() -> Road {
  Road {
    name: "Kiilopää 969",
    from: "Kiilopa\u{308}a\u{308}",
    to: "Lake 2",
    minutes: 30,
    closures: [],
  }
}

// Puts a character anywhere in the road's name or in either of its ends.
fn Road.insert(edit self, extra: Char, edit rng: random.Rng) {
  field = rng.below(3)
  edit text = if field == 0 { @name } else if field == 1 { @from } else { @to }
  var chars = text.char_list()
  chars.insert(rng.below(chars.size + 1), extra)
  text = Text.from_chars(chars)
}

// Says whether closing this entry closes the fell road, whose own names must stay as they are.
fn Road.closes_the_fell_road(self) -> Bool {
  shut = Road { ..self, closures: [closed("18:00", "19:00")] }
  kept = merged([fell_road(), shut])[0]
  expect Road { ..kept, closures: [] } == fell_road()
  not kept.is_open(tonight("18:00"), tonight("18:30"))
}

test "no space or invisible mark, anywhere in an entry, hides its closure" (seed: u64) {
  var rng = random.new(seed)
  all = blanks()
  for blank in all {
    var entry = fell_road()
    if rng.below(2) == 0 { swap(edit entry.from, edit entry.to) }
    entry.insert(blank, edit rng)
    if rng.below(4) == 0 { entry.insert(all[rng.below(all.size)], edit rng) }
    expect entry.closes_the_fell_road()
  }
}

test "any other character makes it another road" (seed: u64) {
  var rng = random.new(seed)
  all = Set.of(blanks())
  for _ in 0..200 {
    extra = Char.of(u32(rng.below([0x80, 0x3000, 0x110000][rng.below(3)]))) else continue
    var entry = fell_road()
    entry.insert(extra, edit rng)
    expect entry.closes_the_fell_road() == all.has(extra)
  }
}

test "different letters that look alike stay different" {
  name = each("Kiil\u{43e}pää 969", "KiiIopää 969", "Kiilopää \u{ff19}69", "Kiilopaa 969")
  expect not Road { ..fell_road(), name }.closes_the_fell_road()
}
