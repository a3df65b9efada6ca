// Scores a sight line against the forecast clouds of one hour.
import json { Json }
import ./sight { Layer, Line, Point }

pub type Percent = Int where 0 <= it <= 100

// In degrees. The least is about 11 m, far finer than any forecast. Without one, a single piece of
// a sight line could span billions of cells.
pub type CellSize = F64 where it >= 0.0001, "must be at least 0.0001"

// One layer of one run's forecast for one hour. A run is known by the time that it was issued.
pub data Grid {
  run: Moment,
  hour: Moment,
  layer: Layer,
  south: F64,
  west: F64,
  latitude_step: CellSize,
  longitude_step: CellSize,
  cover: List<List<Percent?>>,  // Rows go from south to north, and cells from west to east.
}

pub Grid is Json

data Cell { row: Int, column: Int }

// Returns the cells that a track passes over. Where one piece of it changes both row and column,
// all four cells at that corner count, so none can slip between two points. Ground beyond the grid
// is represented by the cells just outside its edge, which have no cover.
fn Grid.cells_under(self, track: [Point]) -> List<Cell> {
  width = @cover.map(row => row.size).max() else 0
  ends = track.map(point => Cell {
    row: cell_index(point.latitude - @south, @latitude_step, @cover.size),
    column: cell_index(point.longitude - @west, @longitude_step, width),
  })

  var cells = Set<Cell>()
  for i, to in ends {
    from = ends[max(i - 1, 0)]
    for row in min(from.row, to.row)..=max(from.row, to.row) {
      for column in min(from.column, to.column)..=max(from.column, to.column) {
        cells.add(Cell { row, column })
      }
    }
  }

  cells.keys()
}

fn cell_index(degrees: F64, step: CellSize, count: Size) -> Int {
  (degrees / step).floor().to_int_clamped(-1, count)
}

spec fn Grid.has(self, cell: Cell) -> Bool {
  0 <= cell.row < @cover.size
    and 0 <= cell.column < @cover[cell.row].size
    and @cover[cell.row][cell.column] is not none
}

spec fn Grid.is_at_most(self, cell: Cell, limit: Int) -> Bool {
  @has(cell) and @cover[cell.row][cell.column] is some(percent) and percent <= limit
}

// Returns the most cover in any of the cells, or none if one of them is missing.
fn Grid.thickest(self, cells: [Cell]) -> Percent? {
  claim (result is not none) == every cell in cells { @has(cell) }
  claim if result is some(most) {
    every cell in cells { @is_at_most(cell, most) }
  }

  var most: Percent = 0
  for cell in cells {
    row = try @cover.get(cell.row)
    most = max(most, try try row.get(cell.column))
  }

  most
}

// The three layers of one hour. Only a Sky can be scored, so no score mixes two runs.
pub type Sky { pub readonly low: Grid, pub readonly middle: Grid, pub readonly high: Grid }
  claim @low.run == @middle.run == @high.run
  claim @low.hour == @middle.hour == @high.hour
  claim @low.layer is :low and @middle.layer is :middle and @high.layer is :high

pub fn Sky.new(take low: Grid, take middle: Grid, take high: Grid) -> Sky {
  proved require low.run == middle.run == high.run and low.hour == middle.hour == high.hour
  proved require low.layer is :low and middle.layer is :middle and high.layer is :high
  claim result.low.run == low.run and result.low.hour == low.hour

  Sky { low, middle, high }
}

// The most cloud that a sight line meets in each layer.
pub data View { low: Percent, middle: Percent, high: Percent }

// Returns none if the forecast lacks any cell that the line passes through.
pub fn Sky.view(self, line: Line) -> View? {
  spec low = @low.cells_under(line.low)
  spec middle = @middle.cells_under(line.middle)
  spec high = @high.cells_under(line.high)
  claim (result is not none)
    == ((every cell in low { @low.has(cell) })
      and (every cell in middle { @middle.has(cell) })
      and (every cell in high { @high.has(cell) }))

  // **No false promise.** A view is never clearer than any one cell that it passes through.
  claim if result is some(view) {
    (every cell in low { @low.is_at_most(cell, 100 - view.clear()) })
      and (every cell in middle { @middle.is_at_most(cell, 100 - view.clear()) })
      and (every cell in high { @high.is_at_most(cell, 100 - view.clear()) })
  }

  View {
    low: try @low.thickest(@low.cells_under(line.low)),
    middle: try @middle.thickest(@middle.cells_under(line.middle)),
    high: try @high.thickest(@high.cells_under(line.high)),
  }
}

// Returns the chance of seeing through all three layers, if their gaps are independent.
pub fn View.clear(self) -> Percent {
  claim result <= 100 - @low and result <= 100 - @middle and result <= 100 - @high

  (100 - @low) * (100 - @middle) * (100 - @high) / 10_000
}
