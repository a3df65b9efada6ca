// Scores a sight line against the forecast clouds of one hour.
import json { Json }
import ./sight { Layer, Line, Point }

pub type Percent = Int where 0 <= it <= 100

// In degrees. The least is about 11 m, far finer than any forecast. Without one, a single piece of
// a sight line could span billions of cells.
pub type CellSize = F64 where it >= 0.0001, "must be at least 0.0001"

// One layer of one run's forecast for one hour. A run is known by the time that it was issued.
pub data Grid {
  run: Moment,
  hour: Moment,
  layer: Layer,
  south: F64,
  west: F64,
  latitude_step: CellSize,
  longitude_step: CellSize,
  cover: List<List<Percent?>>,  // Rows go from south to north, and cells from west to east.
}

pub Grid is Json

data Cell { row: Int, column: Int }

// Returns the cells that a track passes over. Where one piece of it changes both row and column,
// all four cells at that corner count, so none can slip between two points. Ground beyond the grid
// is represented by the cells just outside its edge, which have no cover.
fn Grid.cells_under(self, track: [Point]) -> List<Cell> {
  claim every point in track {
    any cell in result { @cover_of(cell) == @cover_over(point) }
  }

  width = @cover.map(row => row.size).max() else 0
  cells_joining(track.map(point => @cell_at(point, width)))
}

// `width` is the size of the longest row.
fn Grid.cell_at(self, point: Point, width: Size) -> Cell {
  claim if every row in @cover { row.size <= width } { @cover_of(result) == @cover_over(point) }

  Cell {
    row: cell_index(point.latitude - @south, @latitude_step, @cover.size),
    column: cell_index(point.longitude - @west, @longitude_step, width),
  }
}

fn cell_index(degrees: F64, step: CellSize, count: Size) -> Int {
  (degrees / step).floor().to_int_clamped(-1, count)
}

fn cells_joining(ends: [Cell]) -> List<Cell> {
  claim every end in ends { result.has(end) }

  var cells = Set<Cell>()
  for i, to in ends {
    from = ends[max(i - 1, 0)]
    for row in min(from.row, to.row)..=max(from.row, to.row) {
      invariant every j in 0..i { cells.has(ends[j]) }

      for column in min(from.column, to.column)..=max(from.column, to.column) {
        invariant if row > to.row or (row == to.row and column > to.column) { cells.has(to) }

        cells.add(Cell { row, column })
      }
    }
  }

  cells.keys()
}

// The cloud over a point, as the server's protocol defines it. It's none if the grid doesn't say.
spec fn Grid.cover_over(self, point: Point) -> Percent? {
  row = ((point.latitude - @south) / @latitude_step).floor().to_int_clamped(-1)
  column = ((point.longitude - @west) / @longitude_step).floor().to_int_clamped(-1)
  @cover_of(Cell { row, column })
}

spec fn Grid.cover_of(self, cell: Cell) -> Percent? {
  if @has(cell) { @cover[cell.row][cell.column] } else { none }
}

spec fn Grid.has(self, cell: Cell) -> Bool {
  0 <= cell.row < @cover.size
    and 0 <= cell.column < @cover[cell.row].size
    and @cover[cell.row][cell.column] is not none
}

spec fn Grid.is_at_most(self, cell: Cell, limit: Int) -> Bool {
  @has(cell) and @cover[cell.row][cell.column] is some(percent) and percent <= limit
}

// Says that the sky is known, and at least this clear, over every point of a track.
spec fn Grid.lets_through(self, track: [Point], clear: Int) -> Bool {
  every point in track {
    @cover_over(point) is some(percent) and clear <= 100 - percent
  }
}

// Returns the most cover in any of the cells, or none if one of them is missing.
fn Grid.thickest(self, cells: [Cell]) -> Percent? {
  claim (result is not none) == every cell in cells { @has(cell) }
  claim if result is some(most) {
    (every cell in cells { @is_at_most(cell, most) })
      and (most == 0 or any cell in cells { @cover_of(cell) == most })
  }

  var most: Percent = 0
  for cell in cells {
    row = try @cover.get(cell.row)
    most = max(most, try try row.get(cell.column))
  }

  most
}

// The three layers of one hour. Only a Sky can be scored, so no score mixes two runs.
pub type Sky { pub readonly low: Grid, pub readonly middle: Grid, pub readonly high: Grid }
  claim @low.run == @middle.run == @high.run
  claim @low.hour == @middle.hour == @high.hour
  claim @low.layer is :low and @middle.layer is :middle and @high.layer is :high

pub fn Sky.new(take low: Grid, take middle: Grid, take high: Grid) -> Sky {
  proved require low.run == middle.run == high.run and low.hour == middle.hour == high.hour
  proved require low.layer is :low and middle.layer is :middle and high.layer is :high
  claim identical(result.low, low)
    and identical(result.middle, middle)
    and identical(result.high, high)

  Sky { low, middle, high }
}

// The most cloud that a sight line meets in each layer.
pub data View { low: Percent, middle: Percent, high: Percent }

// Returns none if the forecast lacks any cell that the line passes through.
pub fn Sky.view(self, line: Line) -> View? {
  spec low = @low.cells_under(line.low)
  spec middle = @middle.cells_under(line.middle)
  spec high = @high.cells_under(line.high)
  claim (result is not none)
    == ((every cell in low { @low.has(cell) })
      and (every cell in middle { @middle.has(cell) })
      and (every cell in high { @high.has(cell) }))

  claim if result is some(view) {
    @low.thickest(low) == view.low
      and @middle.thickest(middle) == view.middle
      and @high.thickest(high) == view.high
  }

  // **No false promise.** A view is never clearer than any one cell that it passes through.
  claim if result is some(view) {
    (every cell in low { @low.is_at_most(cell, 100 - view.clear()) })
      and (every cell in middle { @middle.is_at_most(cell, 100 - view.clear()) })
      and (every cell in high { @high.is_at_most(cell, 100 - view.clear()) })
  }

  // The same in terms of the ground, so that it doesn't depend on finding the right cells.
  claim if result is some(view) {
    @low.lets_through(line.low, view.clear())
      and @middle.lets_through(line.middle, view.clear())
      and @high.lets_through(line.high, view.clear())
  }

  View {
    low: try @low.thickest(@low.cells_under(line.low)),
    middle: try @middle.thickest(@middle.cells_under(line.middle)),
    high: try @high.thickest(@high.cells_under(line.high)),
  }
}

// Returns the chance of seeing through all three layers, if their gaps are independent.
pub fn View.clear(self) -> Percent {
  claim result <= 100 - @low and result <= 100 - @middle and result <= 100 - @high
  claim 0 <= (100 - @low) * (100 - @middle) * (100 - @high) - result * 10_000 < 10_000

  (100 - @low) * (100 - @middle) * (100 - @high) / 10_000
}
