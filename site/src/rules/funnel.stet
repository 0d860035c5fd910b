// The apprentice's showpiece. Smoke that's fanned up a street blows straight past a side turning.
// So he stops short of one, and lays the line across the junction for the smoke to run along.
import ../town/venues { Occasion }
import ./corner { Corner }
import ./grid { ticks_per_second }
import ./night { Night }

// A line of fewer people won't reach across the junction, and one of more has slack that's in the
// smoke's way. After a rehearsal that fails, he serves a few before he tries again.
const fewest_people = 38
const most_people = 80
const people_between_tries = 4

// These count from the start of the bend. He pulls the line straight, swings it round, makes two
// clouds, serves again, and leaves the grill alone until the smoke has gone.
const swing_tick = 70
const let_go_tick = 140
const cloud_ticks = [let_go_tick, let_go_tick + 100]
const serve_tick = 12 * ticks_per_second
const last_tick = 20 * ticks_per_second
const ticks_between_gusts = 30

// First he holds service for this long, and thinks it through. That takes as much work as playing
// it twice, so it's spread over the pause, a few ticks at a time.
const pause_ticks = 4 * ticks_per_second
const rehearsal_speed = (pause_ticks + last_tick) / pause_ticks

// Two copies of the night, which are played on with the bend and without it.
type Rehearsal { bent: Night, plain: Night, tick: Int = -pause_ticks }

// While it's `gathering`, the line curls up short of the corner, and the cart rolls up to it.
type Stage = on_the_way | gathering | rehearsing(Rehearsal) | showing(tick: Int) | over

// He'll try a bend once there are no more people left than `next_try`.
pub type Funnel {
  pub readonly crowd: Occasion,
  corner: Corner,
  stage: Stage = :on_the_way,
  next_try: Int = most_people,
}

pub fn Funnel.new(crowd: Occasion, corner: Corner) -> Funnel { Funnel { crowd, corner } }

pub fn Funnel.is_under_way(self) -> Bool { @stage is :rehearsing(_) | :showing(_) }

pub fn Funnel.is_in_rehearsal(self) -> Bool { @stage is :rehearsing(_) }

pub fn Funnel.is_on_show(self) -> Bool { @stage is :showing(tick) and tick <= serve_tick }

pub fn Funnel.is_over(self) -> Bool { @stage is :over }

// Newcomers take the tail on into the square, where it can be led without spoiling the wall.
pub fn Funnel.is_tail_free(self, night: Night) -> Bool {
  (night.tail().place() - @corner.junction).length() > 35
}

// He wants just enough customers to carry the cart to the corner with a short line left.
pub fn Funnel.has_room_for_more(self, night: Night) -> Bool {
  coming = night.followers.size + (night.smoke.wisps.size + night.grill.pent_up) / 4
  if @stage is :on_the_way {
    return F32(coming) * 0.4 < @corner.distance_to_stand(night.tail()) + 5
  }

  to_spare = night.line.places.size + coming - fewest_people
  F32(to_spare) * 0.45 < @corner.distance_to_stand(night.cart.counter())
}

// Leads the line to the corner, and waits for a moment when a bend might do some good.
pub fn Funnel.prepare(edit self, edit night: Night) {
  if @stage is :on_the_way and @corner.distance_to_stand(night.tail()) > 30 { return }
  @stage = :gathering
  night.pull_tail(@corner.stand())
  night.let_go()
  if @corner.distance_to_stand(night.cart.counter()) > 10 { return }

  people = night.line.places.size + night.followers.size
  if people < fewest_people {
    @stage = :over
  } else if people <= @next_try and @corner.suits(night.cart) {
    @next_try = people - people_between_tries
    @stage = :rehearsing(Rehearsal { bent: night, plain: night })
  }
}

// Call this at each tick while it's under way.
pub fn Funnel.play(edit self, edit night: Night) {
  if edit @stage is :rehearsing(rehearsal) {
    night.serve_or_hold(false)
    rehearsal.advance(@corner)
    if rehearsal.tick < last_tick { return }
    is_worth_it = rehearsal.is_convincing(@crowd, night)
    @stage = if is_worth_it { :showing(0) } else { :gathering }
    night.serve_or_hold(not is_worth_it)
  } else if @stage is :showing(tick) {
    @stage = if tick < last_tick { :showing(tick + 1) } else { :over }
    bend(edit night, @corner, tick)
    work_grill(edit night, @corner, tick)
  }
}

// The hand keeps just ahead of the tail, so that the bend is slow enough to follow.
fn bend(edit night: Night, corner: Corner, tick: Int) {
  if 0 <= tick < let_go_tick {
    tail = night.tail().place()
    goal = if tick < swing_tick { corner.straight_on() } else { corner.far_side }
    night.pull_tail(tail + (goal - tail).normalize_or_zero() * min((goal - tail).length(), 2))
  } else if tick == let_go_tick {
    night.pull_tail(corner.square)
    night.let_go()
  }
}

// He fans straight up the street, so it's the line that turns the smoke.
fn work_grill(edit night: Night, corner: Corner, tick: Int) {
  night.serve_or_hold(tick >= serve_tick)
  if cloud_ticks.has(tick) { night.turn_skewers() }
  if let_go_tick <= tick < serve_tick and (tick - let_go_tick) % ticks_between_gusts == 0 {
    night.fan(corner.ahead, 0.8)
  }
}

fn Rehearsal.advance(edit self, corner: Corner) {
  for _ in 0..rehearsal_speed {
    bend(edit @bent, corner, @tick)
    work_grill(edit @bent, corner, @tick)
    work_grill(edit @plain, corner, @tick)
    @bent.step()
    @plain.step()
    @tick += 1
  }
}

// The bend has to lure two thirds as many again of the crowd, and fifty more.
fn Rehearsal.is_convincing(self, crowd: Occasion, night: Night) -> Bool {
  already = night.crowd.lured_from(crowd)
  with_bend = @bent.crowd.lured_from(crowd) - already
  without = @plain.crowd.lured_from(crowd) - already
  with_bend >= max(without * 5 / 3, without + 50)
}
