// At 10 degrees, a line from here leaves the low cloud 11 km away, the middle cloud at 34 km and
// the high cloud at 66 km. Northward, that's in rows 11, 13 and 16 of the grids below, from row 10.
const stop = Point { latitude: 69.05, longitude: 27.05 }

fn northward() -> Line { sight.line(stop, 0.0, 10.0) }

fn clear_grid(layer: Layer) -> Grid {
  clear: Percent? = 0
  Grid {
    run: Moment.epoch(),
    hour: Moment.epoch(),
    layer,
    south: 68.0,
    west: 26.0,
    latitude_step: 0.1,
    longitude_step: 0.1,
    cover: List.filled(20, List.filled(20, clear)),
  }
}

fn clear_sky() -> Sky {
  Sky(clear_grid(:low), clear_grid(:middle), clear_grid(:high))
}

fn sky_with(layer: Layer, row: Int, column: Int, cover: Percent?) -> Sky {
  var grids = Layer.all.map(each => clear_grid(each))
  grids[Int(layer)].cover[row][column] = cover
  Sky(grids[0], grids[1], grids[2])
}

test "a cloud blocks the view only where the line is inside its layer" {
  (layer, first, last) = each((Layer.low, 10, 11), (Layer.middle, 11, 13), (Layer.high, 13, 16))
  for row in 0..20 {
    for column in 9..=11 {
      is_on_line = column == 10 and first <= row <= last
      view = sky_with(layer, row, column, 70).view(northward())
      expect view?.clear() == if is_on_line { 30 } else { 100 }
      expect (sky_with(layer, row, column, none).view(northward()) is none) == is_on_line
    }
  }
}

test "columns have their own width, as they do in real grids this far north" {
  // Eastward, the line leaves the three layers at 27.33, 27.89 and 28.71 degrees.
  (layer, first, last) = each((Layer.low, 4, 5), (Layer.middle, 5, 7), (Layer.high, 7, 10))
  for row in 9..=11 {
    for column in 0..20 {
      var grids = Layer.all.map(each => Grid { ..clear_grid(each), longitude_step: 0.25 })
      grids[Int(layer)].cover[row][column] = 70
      view = Sky(grids[0], grids[1], grids[2]).view(sight.line(stop, 90.0, 10.0))
      expect view?.clear() == if row == 10 and first <= column <= last { 30 } else { 100 }
    }
  }
}

test "a distant cloud to the north doesn't block the view south" {
  expect sky_with(:high, 15, 10, 100).view(sight.line(stop, 180.0, 10.0))?.clear() == 100
}

test "the view is unknown if the line leaves the grid, on any side" {
  expect clear_sky().view(sight.line(stop, each(0.0, 90.0, 180.0, 270.0), 2.0)) is none
}

test "rows and cells that haven't been published are missing" {
  var high = clear_grid(:high)
  match each(1, 2, 3) {
    1 => high.cover.clear()
    2 => high.cover.truncate(15)
    else => high.cover[15].truncate(10)
  }

  expect Sky(clear_grid(:low), clear_grid(:middle), high).view(northward()) is none
}

type Hundredths = Int where 0 <= it <= 199
type Share = Int where 0 <= it <= 100

test "no cell between two points of a track is skipped" (
  from: (Hundredths, Hundredths),
  to: (Hundredths, Hundredths),
  share: Share,
) {
  // The extra fraction keeps every point off the cells' edges, where rounding picks the side.
  (y0, x0) = (F64(from.0) + 0.1234, F64(from.1) + 0.1234)
  (y1, x1) = (F64(to.0) + 0.1234, F64(to.1) + 0.1234)
  cells = clear_grid(:low).cells_under([
    Point { latitude: 68.0 + y0 / 100.0, longitude: 26.0 + x0 / 100.0 },
    Point { latitude: 68.0 + y1 / 100.0, longitude: 26.0 + x1 / 100.0 },
  ])

  row = (from.0 * (100 - share) + to.0 * share + 12) / 1000
  column = (from.1 * (100 - share) + to.1 * share + 12) / 1000
  expect cells.has(Cell { row, column })
}

test "a piece of a track counts the cells around it, whichever way it goes, and no others" {
  corners = [Cell { row: 1, column: 1 }, Cell { row: each(0..3), column: each(0..3) }]
  cells = cells_joining(corners)
  expect cells.size == (1 + (corners[1].row - 1).abs()) * (1 + (corners[1].column - 1).abs())
  expect cells.all(cell => {
    corners.any(end => end.row == cell.row) and corners.any(end => end.column == cell.column)
  })
}

test "a track that bends doesn't count the cells inside the bend" {
  bend = [(0, 0), (0, 1), (0, 2), (1, 2), (2, 2)].map(((row, column)) => Cell { row, column })
  expect cells_joining(bend) == bend
}

test "the layers' gaps multiply, and the chance is rounded down" {
  expect View { low: 50, middle: 50, high: 50 }.clear() == 12
  expect View { low: 0, middle: 0, high: 0 }.clear() == 100
  expect View { low: 0, middle: 0, high: 100 }.clear() == 0
}

test "a grid with a cell size or a cover that's out of range is refused" {
  sound = json.encode(clear_grid(:low))
  expect json.decode<Grid>(sound) == clear_grid(:low)
  (good, bad) = each(("0.1", "0"), ("0.1", "1e-12"), ("[0,", "[-1,"), ("[0,", "[101,"))
  expect json.decode<Grid>(sound.replace(good, bad)) fails json.Error { .. }
}
