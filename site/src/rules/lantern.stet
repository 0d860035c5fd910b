// The last person in line holds a lantern, and each newcomer stands just beyond it. It moves like
// the nib of a pen: it keeps to a course, and curls from side to side as it goes.
import shading { Vec2, direction, mix, noise, smoothstep, vec2 }
import ./grid { Point, Step, distance_to_an_end }
import ./ground { Ground }
import ./rope { spacing }
import ./routes { Routes, heading_along }

const stroke_length = spacing * 0.99

// The tail has reached its mark when it's this many cells away.
const arrival_cells = 3

// The line has to double back at either end of the beach, and any loop on top of that would tie it
// in a knot. So it doesn't loop within this many cells of an end.
const turning_room: F32 = 19

// `mark` is where the player has pulled the lantern. The line grows toward it along `path`, even
// after it's let go. `strokes` counts the places that it has given out since its flourish began.
pub type Lantern {
  pub readonly mark: Vec2? = none,
  pub readonly is_held: Bool = false,
  pub readonly was_ever_pulled: Bool = false,
  pub readonly path: List<Vec2> = [],
  course: Vec2,
  heading: Vec2,
  strokes: Int = 0,
}

pub fn Lantern.new(course: Vec2) -> Lantern { Lantern { course, heading: course } }

// A hand that's over a building marks the first open ground on the way back to the tail.
pub fn Lantern.pull(edit self, ground: Ground, tail: Point, hand: Vec2) {
  var mark = Point.near(hand).place()
  while not ground.is_open(Point.near(mark)) and (tail.place() - mark).length() > 1 {
    mark += (tail.place() - mark).normalize_or_zero()
  }

  (@mark, @is_held, @was_ever_pulled) = (mark, true, true)
}

pub fn Lantern.let_go(edit self) { @is_held = false }

// Has the line go on in the direction that a drag has left it pointing.
pub fn Lantern.face(edit self, heading: Vec2) { (@course, @heading) = (heading, heading) }

// Finds the way to the mark again, or forgets the mark if the tail has got there.
pub fn Lantern.find_way(edit self, ground: Ground, edit to_tail: Routes) {
  mark = Point.near(@mark else return).cell()
  to_tail.extend_to(ground, mark)
  @path = to_tail.path(mark).reversed()
  if not @has_way_to_go() { @arrive() }
}

// This goes by the last search, so it allows for buildings, but can be some ticks out of date. A
// path has a cell for each step, and one for where it starts.
pub fn Lantern.has_way_to_go(self) -> Bool { @path.size - 1 > arrival_cells }

// This needs no search, so it's never out of date, but it goes as the crow flies.
fn Lantern.is_mark_beside(self, tail: Vec2) -> Bool {
  @mark is some(mark) and (mark - tail).length() < arrival_cells
}

// A mark that has been reached is forgotten, unless the player still has hold of it.
fn Lantern.arrive(edit self) {
  if not @is_held { (@mark, @path) = (none, []) }
}

// Where the next person stands.
pub fn Lantern.next_place(edit self, ground: Ground, tail: Point) -> Point {
  // So the line is tight as it grows, and stays out of the buildings.
  claim result.touches(tail) and (result == tail or ground.is_open(result))

  @strokes += 1
  if distance_to_an_end(tail.place()) < turning_room {
    @restart_flourish()

    // A line that's growing fast can pass its mark between two searches, and then loops back to it.
    // Elsewhere there's room for that, and it's left to happen.
    if @is_mark_beside(tail.place()) { @arrive() }
  }

  @set_course(ground, tail.place())
  wanted = (@course + @flourish()).normalize_or_zero()
  @heading = turn_aside(ground, tail.place(), turn_toward(@heading, wanted, 0.27), 2)
  ground.walk(tail, Step.along(@heading * stroke_length))
}

// Where an empty cart rolls next. It has no flourish, and turns in a circle that's too small to go
// round the mark.
pub fn Lantern.next_stop(edit self, ground: Ground, counter: Point) -> Point {
  claim result.touches(counter) and (result == counter or ground.is_open(result))

  @strokes += 1
  @face(turn_toward(@heading, @way_to_mark(ground, counter.place()), 0.6))
  ground.walk(counter, Step.along(@heading * stroke_length))
}

fn Lantern.set_course(edit self, ground: Ground, tail: Vec2) {
  if @has_way_to_go() {
    @course = turn_toward(@course, @way_to_mark(ground, tail), 0.2)
  } else {
    @course = turn_toward(@course, turn_aside(ground, tail, @course, 14), 0.08)
  }
}

fn Lantern.way_to_mark(self, ground: Ground, from: Vec2) -> Vec2 {
  way = heading_along(ground, from, @path[..min(@path.size, 30)])
  way + toward_the_middle(ground, from, way)
}

// The shortest way scrapes along the walls, where there's no room for smoke or for loops.
fn toward_the_middle(ground: Ground, from: Vec2, heading: Vec2) -> Vec2 {
  (left, right) = (heading.rotate(direction(-1)), heading.rotate(direction(1)))
  heading.perpendicular() * ((ground.sight(from, right, 6) - ground.sight(from, left, 6)) / 7)
}

// A pen's circling hand. A small circle makes the line wave, and one that's faster than the course
// makes it loop. A line that's being led loops less. The circle swells from nothing over the first
// 120 strokes.
fn Lantern.flourish(self) -> Vec2 {
  strokes = F32(@strokes)
  whim =
    smoothstep(0.45, 0.8, noise(vec2(strokes / 60, 0.5)) + if @mark is none { 0.15 } else { 0 })
  direction(strokes * 0.135 + noise(vec2(strokes / 70, 7.5)) * 4)
    * (mix(0.45, 1.7, whim) * smoothstep(0, 120, strokes))
}

// A flourish that has only just begun has no size, so doing this at each stroke stops the curls.
// They come back gradually once it's no longer done.
fn Lantern.restart_flourish(edit self) { @strokes = 0 }

fn turn_toward(heading: Vec2, wanted: Vec2, most_radians: F32) -> Vec2 {
  angle = heading.cross(wanted).atan2(heading.dot(wanted))
  heading.rotate(direction(angle.clamp(-most_radians, most_radians))).normalize_or_zero()
}

// The nearest heading that has this much room in front of it.
fn turn_aside(ground: Ground, from: Vec2, heading: Vec2, room: F32) -> Vec2 {
  for k in 0..32 {
    turned = heading.rotate(direction(F32((k + 1) / 2) * if k % 2 == 0 { 0.2 } else { -0.2 }))
    if ground.sight(from, turned, room) >= room { return turned }
  }

  -heading
}
