// What a cell can hold, and all that its fate may depend on.
import json { Json }

// Cells are hexagons.
pub const neighbor_count = 6

pub type Count = Int where 0 <= it <= neighbor_count

pub const all_counts: List<Count> = [0, 1, 2, 3, 4, 5, 6]

pub table Cell | title: Str    | singular: Str {
  bare         | "Bare ground" | "gap"
  fern         | "Ashfern"     | "fern"
  bell         | "Emberbell"   | "bell"
  puff         | "Smokepuff"   | "puff"
}

pub Cell is Json

pub const plants: List<Cell> = [:fern, :bell, :puff]

// A cell, and how many of each plant are beside it.
pub data Situation { center: Cell, ferns: Count = 0, bells: Count = 0, puffs: Count = 0 }
  where ferns + bells + puffs <= neighbor_count

pub Situation is Json

pub fn Situation.crowd(self) -> Count { @ferns + @bells + @puffs }

pub fn Situation.count(self, kind: Cell) -> Count {
  match kind {
    :bare => neighbor_count - @crowd()
    :fern => @ferns
    :bell => @bells
    :puff => @puffs
  }
}

pub fn all_situations() -> List<Situation> {
  claim every situation: Situation { result.has(situation) }

  var found = List<Situation>()
  for center in Cell.all {
    for ferns in 0..=neighbor_count {
      for bells in 0..=neighbor_count - ferns {
        for puffs in 0..=neighbor_count - ferns - bells {
          found.push(Situation { center, ferns, bells, puffs })
        }
      }
    }
  }

  found
}

pub const situation_count = all_situations().size
