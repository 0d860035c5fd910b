// A set of cells that can be emptied at no cost, for what has to be worked out again at each tick.
import ./grid { Cell, cell_count }

// A cell is in the set if its stamp is the current one.
pub type CellSet { stamps: List<Int>, current: Int } where stamps.size == cell_count
  claim every stamp in @stamps { stamp <= @current }

pub fn CellSet.new() -> CellSet {
  claim every cell: Cell { not result.has(cell) }

  CellSet { stamps: List.filled(cell_count, 0), current: 1 }
}

pub fn CellSet.has(self, cell: Cell) -> Bool { @stamps[cell] == @current }

pub fn CellSet.add(edit self, added: Cell) {
  claim every cell: Cell { @has(cell) == (cell == added or (old self).has(cell)) }

  @stamps[added] = @current
}

pub fn CellSet.clear(edit self) {
  claim every cell: Cell { not @has(cell) }

  @current += 1
}
