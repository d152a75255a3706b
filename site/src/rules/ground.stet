// Ground of any size, and how it grows. A patch, a test plot and a hillside are all grown here.
import json { Json }
import ./cards { Card, Counted, Theory }
import ./situation { Cell, Situation }

// Odd rows are shifted half a cell to the right.
pub data Spot { column: Int, row: Int }

// The six cells around this one, clockwise from the top left.
pub fn Spot.neighbors(self) -> [Spot; 6] {
  claim every other: Spot { result.has(other) == are_touching(self, other) }
  claim every i in 0..6 {
    every j in 0..i { result[i] != result[j] }
  }

  left = @column - 1 + @row.floor_mod(2)
  [
    Spot { column: left, row: @row - 1 },
    Spot { column: left + 1, row: @row - 1 },
    Spot { column: @column + 1, row: @row },
    Spot { column: left + 1, row: @row + 1 },
    Spot { column: left, row: @row + 1 },
    Spot { column: @column - 1, row: @row },
  ]
}

// This says which hexagons share an edge by where their middles are, in half cells across.
spec fn are_touching(a: Spot, b: Spot) -> Bool {
  across = (2 * a.column + a.row.floor_mod(2) - 2 * b.column - b.row.floor_mod(2)).abs()
  down = (a.row - b.row).abs()
  (down == 0 and across == 2) or (down == 1 and across == 1)
}

pub data Ground { rows: List<List<Cell>> }

pub Ground is Json

pub fn Ground.bare(columns: Size, rows: Size) -> Ground {
  Ground { rows: List.filled(rows, List.filled(columns, Cell.bare)) }
}

pub fn Ground.has(self, spot: Spot) -> Bool {
  claim result == (@rows.get(spot.row)?.get(spot.column) is not none)

  0 <= spot.row < @rows.size and 0 <= spot.column < @rows[spot.row].size
}

// Everything beyond the edge is bare.
pub fn Ground.at(self, spot: Spot) -> Cell {
  claim result == (@rows.get(spot.row)?.get(spot.column) else :bare)

  if @has(spot) { @rows[spot.row][spot.column] } else { :bare }
}

pub fn Ground.plant(edit self, spot: Spot, cell: Cell) {
  require @has(spot)
  claim every it: Spot { @has(it) == (old self).has(it) }
  claim every it: Spot {
    @at(it) == (if it == spot { cell } else { (old self).at(it) })
  }

  @rows[spot.row][spot.column] = cell
}

// Every spot, in reading order.
pub fn Ground.spots(self) -> List<Spot> {
  claim every spot: Spot { result.has(spot) == @has(spot) }

  var spots = List<Spot>()
  for row, cells in @rows {
    for column in 0..cells.size {
      invariant every it: Spot {
        spots.has(it) == (@has(it) and (it.row, it.column) < (row, column))
      }

      spots.push(Spot { column, row })
    }
  }

  spots
}

pub fn Ground.differences(self, other: Ground) -> List<Spot> {
  claim every spot: Spot {
    result.has(spot) == (@has(spot) and @at(spot) != other.at(spot))
  }

  @spots().filter(spot => @at(spot) != other.at(spot))
}

pub fn Ground.situation_at(self, spot: Spot) -> Situation {
  claim result.center == @at(spot)
  claim every kind: Cell {
    result.count(kind) == spot.neighbors().count(other => @at(other) == kind)
  }

  around = spot.neighbors().map(other => @at(other))
  Situation {
    center: @at(spot),
    ferns: around.count(cell => cell == :fern),
    bells: around.count(cell => cell == :bell),
    puffs: around.count(cell => cell == :puff),
  }
}

// A player who counts a cell's neighbors by eye always agrees with the page on whether a card fits.
pub proof fn a_card_fits_as_it_reads(card: Card, sown: Ground, spot: Spot) {
  require sown.has(spot)

  spec has_its_counts = every condition in card.conditions {
    any count in condition.counts { count == count_by_eye(condition.counted, sown, spot) }
  }

  claim card.fits(sown.situation_at(spot)) == (sown.at(spot) == card.change.from and has_its_counts)

  prove every counted: Counted {
    counted.around(sown.situation_at(spot)) == count_by_eye(counted, sown, spot)
  }
}

spec fn count_by_eye(counted: Counted, sown: Ground, spot: Spot) -> Int {
  spot.neighbors().count(other => cards.includes(counted, sown.at(other)))
}

pub fn Ground.next_season(self, theory: Theory) -> Ground {
  // All cells change together: each one's fate comes from the ground as it was.
  claim every spot: Spot { result.has(spot) == @has(spot) }
  claim every spot: Spot {
    if @has(spot) { result.at(spot) == theory.outcome(@situation_at(spot)) }
  }

  Ground { rows: List.filled_by(@rows.size, row => @next_row(row, theory)) }
}

fn Ground.next_row(self, row: Size, theory: Theory) -> List<Cell> {
  List.filled_by(@rows[row].size, column => theory.outcome(@situation_at(Spot { column, row })))
}

// Reads ground from a sketch such as ["f f .", " . b p"], where each plant is its first letter.
pub fn sketch(lines: [Str]) -> Ground {
  Ground { rows: lines.map(line => line.words().list().map(cell_for)) }
}

table cell_for(letter: Str) -> Cell {
  "f"  => :fern
  "b"  => :bell
  "p"  => :puff
  else => :bare
}
