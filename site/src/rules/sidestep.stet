// Nobody would stand on hot coals, so wherever the line lies across the grill, it steps aside. The
// best way to go depends on the line's shape and on the buildings, so several are rehearsed.
import shading { Vec2, vec2 }
import ./grid { Cell, Point, Step }
import ./ground { Ground }
import ./rope { keep_up }

// People step aside by this many cells in a tick.
const speed: F32 = 0.15

// A rehearsal takes in this many people on each side of the grill, and gives up after this long.
const people_who_give_way = 30
const rehearsal_ticks = 60

// A stretch of the line, whose first place stays put. `is_burning` marks those in it who have to
// get off the grill. Any others who are on it belong to another crossing, until they're jostled.
type Crossing { grill: Cell, places: List<Point>, is_burning: List<Bool> }

// Where everyone would like to be after this tick. Those who have no room stay where they are.
pub fn step_aside(places: [Point], ground: Ground, counter: Point, grill: Cell) -> List<Point> {
  var chain = [counter] + places, next = 1
  while chain[next..].find_where(place => place.covers(grill)) is some(skipped) {
    first = next + skipped
    next = first + 1
    while next < chain.size and chain[next].covers(grill) { next += 1 }

    from = max(first - people_who_give_way, 0)
    stretch = chain[from..min(next + people_who_give_way, chain.size)]
    is_burning = List.filled_by(stretch.size, k => first <= from + k < next)
    var crossing = Crossing { grill, places: stretch, is_burning }
    crossing.back_away(ground, crossing.best_spot(ground) else continue)
    for k, place in crossing.places { chain[from + k] = place }
  }

  chain[1..]
}

// The spot to back away from that clears the grill with the least walking. Those at its sides send
// everyone the same way round it, and its middle loosens a line that's wound round it.
fn Crossing.best_spot(self, ground: Ground) -> Vec2? {
  var best: Vec2? = none, least: F32? = none
  for k in 0..9 {
    spot = grid.center(@grill) + vec2(F32(k % 3 - 1), F32(k / 3 - 1)).normalize_or_zero() * 1.5
    if @rehearse(ground, spot, least) is some(walked) { (best, least) = (spot, walked) }
  }

  best
}

// How far they walk in all to clear the grill, if they do clear it and that's less than `to_beat`.
fn Crossing.rehearse(self, ground: Ground, spot: Vec2, to_beat: F32?) -> F32? {
  var crossing = copy self, walked: F32 = 0
  for _ in 0..rehearsal_ticks {
    before = copy crossing.places
    crossing.back_away(ground, spot)
    for k, place in crossing.places { walked += place.distance_to(before[k]) }
    if crossing.places == before or (to_beat is some(least) and walked >= least) { return none }
    if not crossing.is_burning.has(true) { return walked }
  }

  none
}

// One tick of it. The others move only as far as they must to stay in touch.
fn Crossing.back_away(edit self, ground: Ground, spot: Vec2) {
  before = copy @places
  for k in reverse 1..before.size {
    if @is_burning[k] {
      away = (before[k].place() - spot).normalize_or_zero()
      @places[k] = ground.walk(before[k], Step.along(away * speed))
    } else if k + 1 < before.size {
      @places[k] = before[k].beside(@places[k + 1])
    }
  }

  for k in 1..before.size {
    wanted = @places[k].beside(@places[k - 1]).place()
    @places[k] = keep_up(ground, before[k], wanted, @places[k - 1], before[k - 1])
    @is_burning[k] = @places[k].covers(@grill) and (@is_burning[k] or @places[k] != before[k])
  }
}
