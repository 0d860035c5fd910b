// What the page says about a game, in plain values.
import ./game { Game }
import ./rules/apprentice { Apprentice }
import ./rules/books { OrderState, Takings }
import ./rules/grid { ticks_per_second }
import ./rules/night { Night, Outcome }
import ./town/plan { beach_x }
import ./town/power
import ./town/venues { Occasion }

// `index` is its position among the night's orders, which are sorted by when they fall due.
pub data OrderStatus {
  key occasion: Occasion,
  index: Int,
  due: Text,
  count: Int,
  state: OrderState,
  in_line: Int,
  can_rush: Bool,
  is_rushing: Bool,
}

// `breeze_degrees` is where it's blowing to, clockwise from east.
pub data Status {
  tick: Int,
  clock: Text,
  meat: Int,
  waiting: Int,
  gone_home: Int,
  meters_to_go: Int,
  rows_ready: Int,
  breeze_degrees: Int,
  fed: List<Occasion>,
  orders: List<OrderStatus>,
  takings: Takings,
  advice: Advice?,
  caption: Text?,
  outcome: Outcome?,
  has_power: Bool,
  is_serving: Bool,
  is_watching: Bool,
  had_help: Bool,
  shows_whole_town: Bool,
}

pub fn Status.new(game: Game) -> Status {
  night = game.night
  stall = night.line.stall
  to_beach = (beach_x - night.cart.counter().place().x).ceil().to_int_clamped(1, 999)
  Status {
    tick: night.now,
    clock: clock(night.ended_at else night.now),
    meat: stall.meat,
    waiting: stall.queue.size,
    gone_home: stall.gone_home,
    meters_to_go: if night.has_crossed { 0 } else { to_beach },
    rows_ready: night.grill.rows_ready(night.now),
    breeze_degrees: night.air.breeze.y.atan2(night.air.breeze.x)
      .to_degrees()
      .to_int_clamped(-180, 180),
    fed: night.fed.keys(),
    orders: orders(night),
    takings: night.books.takings(),
    advice: if game.is_watching { none } else { advice(night) },
    caption: caption(game.apprentice),
    outcome: night.outcome(),
    has_power: power.is_on(night.now),
    is_serving: night.is_serving,
    is_watching: game.is_watching,
    had_help: game.had_help,
    shows_whole_town: game.shows_whole_town(),
  }
}

fn orders(night: Night) -> List<OrderStatus> {
  List.filled_by(night.books.orders.size, index => {
    order = night.books.orders[index]
    OrderStatus {
      occasion: order.occasion,
      index,
      due: clock(order.due),
      count: order.count,
      state: night.state_of(order),
      in_line: night.waiting_from(order.occasion),
      can_rush: night.can_rush(index),
      is_rushing: night.rush is :under_way(rushed, _) and rushed == index,
    }
  })
}

// The player sees the orders numbered from 1, and presses that key to rush one.
pub fn OrderStatus.number(self) -> Int { @index + 1 }

// It stands for the order wherever it's shown, and doesn't rely on color.
pub fn OrderStatus.badge(self) -> Text {
  match @state {
    :open => "{@number()}"
    :filled => "{@number()}✓"
    :missed => "{@number()}✕"
  }
}

pub fn naira(amount: Int) -> Text {
  sign = if amount < 0 { "−" } else { "" }
  "{sign}₦{amount.abs().with_commas()}"
}

fn clock(tick: Int) -> Text {
  minutes = 22 * 60 + tick / ticks_per_second
  half = if minutes < 24 * 60 { "pm" } else { "am" }
  "{(minutes / 60 - 1) % 12 + 1}:{(minutes % 60).zero_pad(2)} {half}"
}

fn caption(musa: Apprentice) -> Text? {
  if musa.is_sizing_up() { return "Musa holds the line, and sizes up the corner." }
  crowd = (try musa.funneling_to()).title.lower_ascii()
  "Musa holds the line and bends it, to funnel smoke round the corner to the {crowd} crowd."
}

pub table Advice | text: Str {
  turn           | "Tap anywhere to turn a row of skewers."
  fan            | "Swipe to fan the smoke down the street."
  drag           | "Drag the green lantern to bend your line. Smoke runs along it."
  serve          | "People are turning red. Serve them before they go home!"
  smothered      | "The line is standing on your grill, so the smoke has to wait."
  ease_off       | "That's a long wait. Go easy on the smoke."
  lead           | "Your cart follows the line. Drag the lantern on toward the beach."
  find_a_crowd   | "The line is short. Funnel some smoke into a crowd."
}

// It teaches the three moves in turn, and then speaks up when something is going wrong.
fn advice(night: Night) -> Advice? {
  customers = night.line.places.size + night.followers.size
  if night.outcome() is not none { return none }
  if night.grill.turned_at[0] < 0 { return :turn }
  if night.is_smothered() { return :smothered }
  if night.air.fanned_at < 0 { return :fan }
  if not night.lantern.was_ever_pulled { return :drag }
  if not night.is_serving
      and night.line.stall.queue.any(queuer => queuer.is_about_to_give_up(night.now)) {
    return :serve
  }

  if customers > 500 { return :ease_off }
  if customers < 60 { return :find_a_crowd }
  if night.lantern.mark is none and not night.has_crossed { :lead } else { none }
}
