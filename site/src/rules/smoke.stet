// The smoke, as a cloud of wisps.
import math { tau }
import shading { direction, mix, random }
import ./air { Air }
import ./cell_set { CellSet }
import ./grid { Cell, Point, ticks_per_second }
import ./mote { Mote, has_kept_out }
import ./walls { Walls }

pub const wisp_ticks = 13 * ticks_per_second

// A wisp only feels the air at every fourth tick, which is plenty and saves most of the work.
const steering_ticks = 4

// The scent is in just those cells that have a wisp in them.
pub type Smoke { pub readonly wisps: List<Mote>, scent: CellSet, released: Int }
  claim marks_exactly(@scent, @wisps)
  // No two wisps share a seed, so a claim can follow one from tick to tick.
  claim every later, wisp in @wisps {
    wisp.seed <= @released and every earlier in 0..later { @wisps[earlier].seed < wisp.seed }
  }

spec fn marks_exactly(cells: CellSet, wisps: [Mote]) -> Bool {
  every cell: Cell { cells.has(cell) == wisps.any(wisp => wisp.at.cell() == cell) }
}

pub fn Smoke.new() -> Smoke { Smoke { wisps: [], scent: CellSet(), released: 0 } }

pub fn Smoke.reaches(self, cell: Cell) -> Bool {
  claim result == @wisps.any(wisp => wisp.at.cell() == cell)

  @scent.has(cell)
}

// Whether a wisp can have come from this smoke in one tick. It has moved no more than half a cell
// each way, from where it was or, if it's new, from the grill, and has kept out of the walls.
pub spec fn Smoke.leads_to(self, wisp: Mote, grill: Point, walls: Walls) -> Bool {
  if wisp.seed > @released { return has_drifted(walls, grill, wisp.at) }
  any before in @wisps {
    before.seed == wisp.seed and has_drifted(walls, before.at, wisp.at)
  }
}

spec fn has_drifted(walls: Walls, from: Point, to: Point) -> Bool {
  to.touches(from) and has_kept_out(walls, from, to)
}

pub fn Smoke.release(edit self, grill: Point) {
  // One fresh wisp rises, at the grill, and the others are left alone.
  claim @wisps.size == old @wisps.size + 1 and identical(@wisps[..old @wisps.size], old @wisps)
  claim @wisps.last() is some(wisp)
    and wisp.at == grill
    and wisp.life == wisp_ticks
    and wisp.seed > old @released

  @released += 1
  outward = direction(random(@released * 2) * tau) * mix(0.5, 3.5, random(@released * 2 + 1))
  @wisps.push(Mote(grill, outward, wisp_ticks, @released))
  @scent.add(grill.cell())
}

pub fn Smoke.step(edit self, walls: Walls, air: Air) {
  // Each wisp was there before, and kept out of the buildings and the line on its way.
  claim every wisp in @wisps {
    any before in old @wisps {
      before.seed == wisp.seed and has_drifted(walls, before.at, wisp.at)
    }
  }

  // A wisp only ends when it has faded, or a wall is on it.
  claim every before in old @wisps {
    if before.life > 1 and walls.is_clear(before.at) {
      @wisps.any(wisp => wisp.seed == before.seed)
    }
  }

  for edit wisp in @wisps { blow(edit wisp, walls, air) }
  @wisps.retain(wisp => wisp.life > 0)
  mark(edit @scent, @wisps)
}

// A whole tick, in which `fresh` wisps rise and then all of them move.
pub fn Smoke.billow(edit self, grill: Point, fresh: Int, walls: Walls, air: Air) {
  claim every wisp in @wisps { (old self).leads_to(wisp, grill, walls) }

  for _ in 0..fresh {
    invariant @released >= old @released
    invariant every wisp in @wisps {
      if wisp.seed > old @released {
        wisp.at == grill
      } else {
        any before in old @wisps { before.seed == wisp.seed and before.at == wisp.at }
      }
    }

    @release(grill)
  }

  @step(walls, air)
}

fn blow(edit wisp: Mote, walls: Walls, air: Air) {
  claim wisp.seed == old wisp.seed
  claim (wisp.life > 0) == (old wisp.life > 1 and walls.is_clear(old wisp.at))
  claim if wisp.life > 0 { has_drifted(walls, old wisp.at, wisp.at) }

  if wisp.life % steering_ticks == 0 {
    air.carry(walls, edit wisp, grid.seconds(steering_ticks))
    wisp.swerve(walls)
  }

  wisp.drift(walls)
}

// Smoke is used up by those who smell it, so a crowd soaks up a cloud.
pub fn Smoke.inhale(edit self, cells: [Cell]) {
  claim identical(@wisps, (old @wisps).filter(wisp => not cells.has(wisp.at.cell())))
  claim every cell: Cell {
    @reaches(cell) == ((old self).reaches(cell) and not cells.has(cell))
  }

  if cells.is_empty() { return }
  @wisps.retain(wisp => not cells.has(wisp.at.cell()))
  mark(edit @scent, @wisps)
}

fn mark(edit scent: CellSet, wisps: [Mote]) {
  claim marks_exactly(scent, wisps)

  scent.clear()
  for wisp in wisps { scent.add(wisp.at.cell()) }
}
