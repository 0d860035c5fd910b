// One night's trade, from ten o'clock until dawn. This ties the other rules together, and has the
// player's five moves: turning the skewers, fanning, pulling the line's tail, holding service, and
// rushing an order.
import shading { Vec2 }
import ../town/city { City }
import ../town/plan { beach_x }
import ../town/venues { Occasion }
import ./air { Air }
import ./books { Books, Order, OrderState, Sale, order_size, served_in_time }
import ./cart { Cart, Stop }
import ./crowd { Crowd, Customer, times_in }
import ./followers { Follower, set_off, times_among }
import ./grid { Point, ticks_per_second }
import ./grill { Grill }
import ./lantern { Lantern }
import ./line { Departure, Line }
import ./mote { Mote }
import ./routes { Routes }
import ./rush {
  Rush, a_sale_brings_guests_nearer, first, guests_among, longest_line_to_rush, loses_a_guest,
  rush_seconds,
}
import ./smoke { Smoke }
import ./stall { Queuer }
import ./walls { Walls }

// An hour passes in a minute.
pub const dawn_tick = 8 * 60 * ticks_per_second
pub const departure_ticks = 4 * ticks_per_second
const ticks_between_searches = 15

// `crossed` is a win: sold out, with the far side reached.
pub type Outcome = crossed | sold_out_short | dawn

// `departures` are those of the last few seconds, and `fed` counts the sales to each occasion's
// crowd. `breathed` is the smoke as it was in the last tick, before people inhaled some of it.
pub type Night {
  pub readonly now: Size = 0,
  pub readonly walls: Walls,
  pub readonly air: Air,
  pub readonly smoke: Smoke,
  pub readonly crowd: Crowd,
  pub readonly followers: List<Follower> = [],
  pub readonly line: Line,
  pub readonly lantern: Lantern,
  pub readonly cart: Cart,
  pub readonly grill: Grill,
  pub readonly books: Books,
  pub readonly departures: List<Departure> = [],
  pub readonly fed: Map<Occasion, Int> = Map(),
  pub readonly has_crossed: Bool = false,
  pub readonly ended_at: Size? = none,
  pub readonly is_serving: Bool = true,
  pub readonly rush: Rush = :unused,
  next_sale: Int = 0,
  to_tail: Routes,
  breathed: ProofOnly<List<Mote>> = proof_only([]),
}
  // Whoever joins, is served or goes home, and however it's dragged, the line never has a gap.
  claim @line.is_tight(@walls.ground, @cart.counter())
  // Each person who has smelled the smoke is on their way or has joined, just once. Nobody else is.
  claim every number: Int {
    times_among(@followers, number) + times_in(@line.stall.arrivals, number)
      == Int(@crowd.is_customer(number))
  }
  // Every stick that's sold is in the books.
  claim @books.sold == @line.stall.sold
  // No more people are paid than have gone home.
  claim 0 <= @books.gave_up <= @line.stall.gone_home
  // A rush is for one of the night's orders, and the line is never held during one.
  claim if @rush is :under_way(order_index, _) {
    0 <= order_index < @books.orders.size and @is_serving
  }

pub fn Night.new(city: City) -> Night {
  // So what's proved of the city is true of the night that's played in it.
  claim result.walls.ground == city.ground and identical(result.crowd.people, city.people)
  claim result.cart.grill() == city.start and city.ground.is_open(city.start)
  claim result.line.stall.meat == 3_000 and result.smoke.wisps.is_empty()
  claim every number: Int { not result.crowd.is_customer(number) }
  claim not result.has_crossed and result.ended_at is none and result.rush == :unused
  claim result.books.are_for(city.orders) and result.books.gave_up == 0

  street = city.plan.streets[0]
  heading = (street.to - street.from).normalize_or_zero()
  cart = Cart(city.start, heading)
  if not city.ground.is_open(cart.grill()) or not city.ground.is_open(cart.counter()) {
    panic("the cart starts in a building")
  }

  Night {
    walls: Walls(city.ground),
    air: Air(city.seed),
    smoke: Smoke(),
    crowd: Crowd(city.people),
    line: Line(),
    lantern: Lantern(heading),
    cart,
    grill: Grill(),
    books: Books(city.orders),
    to_tail: Routes(city.start.cell()),
  }
}

pub fn Night.outcome(self) -> Outcome? {
  if @line.stall.meat == 0 {
    return if @has_crossed { :crossed } else { :sold_out_short }
  }

  if @now >= dawn_tick { :dawn } else { none }
}

pub fn Night.state_of(self, order: Order) -> OrderState {
  spec is_short = served_in_time(@books.sales, order) < 150
  spec is_too_late = @now >= order.due or @now >= dawn_tick or @line.stall.meat == 0

  claim if @books.orders.has(order) {
    (result == :filled) == not is_short and (result == :missed) == (is_short and is_too_late)
  }

  order.state(@now, @outcome() is not none)
}

pub fn Night.waiting_from(self, occasion: Occasion) -> Int {
  @line.stall.queue.count(queuer => queuer.customer.occasion == occasion)
}

pub fn Night.can_rush(self, order_index: Int) -> Bool {
  claim result
    == (@rush == :unused
      and @line.stall.queue.size <= 1_000
      and @books.orders.get(order_index) is some(order)
      and @state_of(order) == :open
      and order.count + guests_among(@line.stall.queue, order.occasion) >= 150)

  order = @books.orders.get(order_index) else return false
  @rush is :unused
    and @state_of(order) == :open
    and order.count + @waiting_from(order.occasion) >= order_size
    and @line.stall.queue.size <= longest_line_to_rush
}

pub fn Night.is_rushing(self) -> Bool { @rush is :under_way(_, _) }

// A rush is on and has time left, and those whom it will reach in that time are enough to fill its
// order.
spec fn Night.is_rush_on_course(self) -> Bool {
  :under_way(order_index, ends_at) = @rush else return false
  (order, queue) = (@books.orders[order_index], @line.stall.queue)
  @now < ends_at
    and @state_of(order) == :open
    and order.count + guests_among(first(queue, ends_at - @now), order.occasion) >= 150
}

pub fn Night.tail(self) -> Point { @line.places.last() else @cart.counter() }

// Smoke can't rise while the line is standing on the grill, so it waits for them to step aside.
pub fn Night.is_smothered(self) -> Bool {
  @grill.pent_up > 0 and not @walls.is_clear(@cart.grill())
}

// ## The player's moves
// None of these touches the smoke, the crowd or the line, so none can get round a tick's claims.

pub fn Night.turn_skewers(edit self) -> ignorable Bool {
  claim identical(self, Night { ..old self, grill: @grill })

  @outcome() is none and @grill.turn(@now)
}

pub fn Night.fan(edit self, heading: Vec2, strength: F32) {
  claim identical(self, Night { ..old self, air: @air })

  @air.fan(@walls, @cart.grill(), heading, strength)
}

pub fn Night.pull_tail(edit self, hand: Vec2) {
  claim identical(self, Night { ..old self, lantern: @lantern })

  @lantern.pull(@walls.ground, @tail(), hand)
}

pub fn Night.let_go(edit self) {
  claim identical(self, Night { ..old self, lantern: @lantern })

  @lantern.let_go()
}

pub fn Night.serve_or_hold(edit self, is_serving: Bool) {
  claim identical(self, Night { ..old self, is_serving, rush: @rush })
  claim @rush == if old @rush is :under_way(_, _) and not is_serving { :spent } else { old @rush }

  if not is_serving and @is_rushing() { @rush = :spent }
  @is_serving = is_serving
}

pub fn Night.start_rush(edit self, order_index: Int) {
  claim identical(self, Night { ..old self, is_serving: @is_serving, rush: @rush })
  claim if (old self).can_rush(order_index) {
    @rush == :under_way(order_index, @now + 20 * 60) and @is_rush_on_course()
  } else {
    identical(self, old self)
  }

  if not @can_rush(order_index) { return }
  (@is_serving, @rush) = (true, :under_way(order_index, @now + rush_seconds * ticks_per_second))
}

// ## A tick

pub fn Night.step(edit self) {
  spec sales = Int((old self).is_sale_due(old @now + 1))
  spec unserved = (old @line.stall.queue)[sales..]

  // However the player has fanned or dragged, no smoke is in a building or on anyone in the line.
  claim every wisp in @smoke.wisps {
    @walls.ground.is_open(wisp.at) and every person in @line.places { not wisp.at.touches(person) }
  }

  claim @walls.ground == old @walls.ground and @walls.line == @line.places
  claim @smoke_kept_out(old @smoke)
  claim @only_smoke_lured(old @crowd)

  // A stick is sold just when one is due, and to whoever was first.
  claim @now == old @now + 1 and @line.stall.sold == old @line.stall.sold + sales
  claim if sales == 1 {
    @departures.any(gone => gone.is_fed and gone.customer == (old @line.stall.queue)[0].customer)
  }

  // The others wait until their patience or the meat runs out, and no longer.
  claim every queuer in unserved {
    if @line.stall.keeps(queuer, @now) { @line.stall.queue.has(queuer) }
  }

  claim every queuer in @line.stall.queue {
    (unserved.has(queuer) and @line.stall.keeps(queuer, @now))
      or (queuer.ticket == old @line.stall.joined and 45 * 60 <= queuer.leaves_at - @now <= 90 * 60)
  }

  // No place in the line moves so far that it could jump over smoke.
  claim every k in 0..@line.places.size - (@line.stall.joined - old @line.stall.joined) {
    @line.places[k].touches((old @line.places)[k + sales])
  }

  // The far side is reached just when the counter is on the beach, while the night lasts.
  claim @has_crossed
    == (old @has_crossed or (old @ended_at is none and @cart.counter().place().x >= beach_x))

  claim (@ended_at is none) == (old @ended_at is none and @line.stall.meat > 0 and @now < dawn_tick)

  // The cart goes no further than the last stick has carried it.
  claim if @line.stall.meat == 0 {
    @cart.counter() == if sales == 1 { (old @line.places)[0] } else { old @cart.counter() }
  }

  // The books have each sale, with its buyer's crowd and its time, and no other.
  claim @books.are_for(old @books.orders)
  claim @books.sales
    == if sales == 1 {
      old @books.sales + [Sale { buyer: (old @line.stall.queue)[0].customer.occasion, tick: @now }]
    } else {
      old @books.sales
    }

  // Just those are paid whose patience runs out before the meat or the night does.
  claim @books.gave_up
    == old @books.gave_up
      + if @line.stall.meat > 0 and @now < dawn_tick {
        unserved.count(queuer => queuer.leaves_at <= @now)
      } else {
        0
      }

  // Nothing is earned or paid once the night has ended.
  claim if old @line.stall.meat == 0 or old @now >= dawn_tick { identical(@books, old @books) }

  // A rush goes on just while its order is open and it has time left, and then it's spent for good.
  claim @rush
    == if old @rush is :under_way(order_index, ends_at)
        and (@state_of(@books.orders[order_index]) != :open or @now >= ends_at) {
          :spent
        } else {
          old @rush
        }

  // It stays on course until its order is filled or missed, unless one of its people gives up. So
  // its time can't run out while the order is open.
  claim if old @rush is :under_way(order_index, _) and (old self).is_rush_on_course() {
    @state_of(@books.orders[order_index]) != :open
      or @is_rush_on_course()
      or loses_a_guest(unserved, @books.orders[order_index].occasion, @now)
  }

  // The usual pace is counted from the last sale, rushed or not.
  claim @next_sale
    == if sales == 1 { @now + max(6, 32 - unserved.size / 4) } else { old @next_sale }

  @now += 1
  @serve()
  prove @line.stall.queue == unserved
  @lose_the_impatient()
  spec stayed = @line.stall.queue
  @bring_followers()
  proof if old @rush is :under_way(order_index, ends_at) {
    a_sale_brings_guests_nearer(
      old @line.stall.queue,
      stayed,
      @line.stall.queue,
      ends_at - old @now,
      (old @books.orders)[order_index].occasion,
      @now,
    )
  }

  @move_line()
  @move_cart()
  @blow_smoke()
  @end_rush_if_over()
  if @ended_at is none and @outcome() is not none { @ended_at = @now }
}

// No wisp has passed through a building or the line, not even one that has since been inhaled.
spec fn Night.smoke_kept_out(self, before: Smoke) -> Bool {
  (every wisp in @smoke.wisps { before.leads_to(wisp, @cart.grill(), @walls) })
    and (every wisp in @breathed { before.leads_to(wisp, @cart.grill(), @walls) })
}

// The new customers are just those who took a breath in the smoke.
spec fn Night.only_smoke_lured(self, before: Crowd) -> Bool {
  identical(@crowd.people, before.people)
    and (every wisp in @smoke.wisps { @breathed.any(other => other.at == wisp.at) })
    and (every number: Int {
      @crowd.is_customer(number)
        == (before.is_customer(number) or before.catches_scent(number, @breathed, @now))
    })
}

spec fn Night.is_sale_due(self, tick: Int) -> Bool {
  @is_serving
    and (@next_sale <= tick or @rush is :under_way(_, _))
    and tick < dawn_tick
    and @line.stall.meat > 0
    and @line.places.size > 0
}

fn Night.serve(edit self) {
  if not @is_serving or @now >= dawn_tick or (@now < @next_sale and not @is_rushing()) { return }

  // Where the line lies along the trail, a rushing grill would be under someone new in each tick,
  // and nobody would have time to step off it.
  lingers = @is_rushing() and @is_smothered()
  served = @line.serve(@now) else return
  @next_sale = @now + serving_ticks(@line.places.size)
  @cart.roll_to(Stop { at: served.from, has_lamp: true }, lingers: lingers)
  if served.customer.occasion is some(occasion) { @fed.get_or_insert(occasion, 0) += 1 }
  @books.record_sale(Sale { buyer: served.customer.occasion, tick: @now })
  @departures.push(served)
}

fn Night.end_rush_if_over(edit self) {
  :under_way(order_index, ends_at) = @rush else return
  if @now >= ends_at or @state_of(@books.orders[order_index]) != :open { @rush = :spent }
}

// The mallam chats when trade is slow and hurries when it's brisk, so a short line has time to
// grow.
fn serving_ticks(waiting: Int) -> Int { max(6, 32 - waiting / 4) }

// Each person will wait from 45 to 90 seconds.
fn patience(customer: Customer) -> Int { (45 + customer.number * 7 % 46) * ticks_per_second }

fn Night.lose_the_impatient(edit self) {
  leavers = @line.send_home(@now)
  if @outcome() is none { @books.pay_for_waiting(leavers.size) }
  @departures.append(leavers)
  @departures.retain(gone => @now < gone.tick + departure_ticks)
}

fn Night.bring_followers(edit self) {
  claim identical(@line, old @line) or @has_one_newcomer(old @line)
  claim (@rush, @next_sale) == old (@rush, @next_sale)
  claim identical(
    (@now, @walls, @smoke, @crowd, @cart, @books, @departures, @has_crossed, @ended_at),
    old (@now, @walls, @smoke, @crowd, @cart, @books, @departures, @has_crossed, @ended_at),
  )

  if @now % ticks_between_searches == 0 {
    if @to_tail.goal != @tail().cell() { @to_tail = Routes(@tail().cell()) }
    @lantern.find_way(@walls.ground, edit @to_tail)
  }

  for edit follower in @followers { follower.hurry(@walls.ground, edit @to_tail, @now) }

  tail = @tail()
  arrival = @followers.find_where(follower => follower.has_reached(tail)) else return
  customer = @followers.remove(arrival).customer
  @line.join(customer, @lantern.next_place(@walls.ground, tail), @now + patience(customer))
}

spec fn Night.has_one_newcomer(self, before: Line) -> Bool {
  queuer = @line.stall.queue.last() else return false
  @line.stall.queue == before.stall.queue + [queuer]
    and @line.places[..before.places.size] == before.places
    and queuer.ticket == before.stall.joined == @line.stall.joined - 1
    and 45 * 60 <= queuer.leaves_at - @now <= 90 * 60
    and @line.stall.meat == before.stall.meat
}

fn Night.move_line(edit self) {
  hand = if @lantern.is_held { @lantern.mark } else { none }
  @line.shuffle(@walls.ground, @cart.counter(), @cart.grill().cell(), hand)
  if @lantern.is_held and @line.places is [.., before, _, last] {
    if (last.place() - before.place()).normalize() is some(heading) { @lantern.face(heading) }
  }
}

fn Night.move_cart(edit self) {
  @cart.glide()
  if @ended_at is not none { return }

  // With nobody in line, the mallam pushes the cart toward the mark, so it can't be stranded.
  is_pushed = @line.places.is_empty() and @lantern.has_way_to_go() and @outcome() is none
  if is_pushed and @now % 16 == 0 {
    @cart.roll_to(Stop { at: @lantern.next_stop(@walls.ground, @cart.counter()), has_lamp: false })
  }

  if @cart.counter().place().x >= beach_x { @has_crossed = true }
}

fn Night.blow_smoke(edit self) {
  claim @smoke_kept_out(old @smoke) and @only_smoke_lured(old @crowd)
  claim @walls.ground == old @walls.ground and @walls.line == @line.places
  claim (@rush, @next_sale) == old (@rush, @next_sale)
  claim identical(
    (@now, @line, @cart, @books, @departures, @has_crossed, @ended_at),
    old (@now, @line, @cart, @books, @departures, @has_crossed, @ended_at),
  )

  @walls.set_line(@line.places)
  @air.step(@walls)
  fresh = if @is_smothered() { 0 } else { @grill.exhale() }
  @smoke.billow(@cart.grill(), fresh, @walls, @air)
  @breathed = proof_only(@smoke.wisps)
  customers = @crowd.sniff(@smoke, @now)
  set_off(edit @followers, customers)
  @smoke.inhale(customers.map(customer => customer.smelled_at.cell()))
}

// Nobody stands in line whom the smoke hasn't reached, or who has had a ticket before.
pub proof fn nobody_sneaks_in(night: Night, queuer: Queuer, earlier: Int) {
  require night.line.stall.queue.has(queuer)
  claim night.crowd.is_customer(queuer.customer.number)
  claim if 0 <= earlier < queuer.ticket {
    night.line.stall.arrivals[earlier].number != queuer.customer.number
  }
}
