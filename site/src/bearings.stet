// Helps the player find their way, with a small map and a sign over each crowd that's in view.
import shading { Vec2, vec2 }
import ./game { Game }
import ./picture/guide { lantern_place }
import ./picture/stage { Stage }
import ./rules/books { order_size }
import ./rules/grid { Point, columns, rows }
import ./status { OrderStatus }
import ./town/plan { Plan, beach_x }
import ./town/venues { Occasion, Venue, half_size }

// `at` runs from (0, 0) to (1, 1) across the window, and `font_size` is in pixels.
pub data Sign { key occasion: Occasion, at: Vec2, font_size: F32 }

// These are lists of points, as SVG writes them.
pub data Progress { trail: Text, line: Text, cart: Vec2 }

// The ways that a sign may be moved, in ems, with the smallest first.
const nudges: List<Vec2> = List
  .filled_by(99, k => vec2(F32(k % 9 - 4) * 2, F32(k / 9 - 5)))
  .sorted_by(nudge => nudge.length_squared().to_int_clamped(0, 999))

// A sign hangs over the top of its square, clear of the gate, and slides along it to stay on the
// stage. It moves aside to keep off the cart, the lantern and the other signs, and those of
// the crowds that have ordered choose first.
pub fn signs(game: Game) -> List<Sign> {
  (stage, camera, night) = (game.framing.stage, game.framing.camera, game.night)
  font_size = (min(stage.window.x, stage.window.y) / 40).clamp(11, 15)
  em = vec2(font_size, font_size) / stage.window
  ends = [night.cart.shown_at, lantern_place(night)].map(place => Patch {
    at: camera.uv_of(place),
    reach: em * 2.4,
  })

  var hung = List<Sign>(), taken = List<Patch>()
  for venue in game.city.plan.venues.sorted_by(square => not has_ordered(square, game)) {
    reach = em * sign_size(venue, game) / 2
    over_the_top = camera.uv_of(venue.center - vec2(17, half_size.y - 1))
    hook = over_the_top.max(stage.from + reach).min(stage.to - reach)
    if venue.distance_to(camera.place_at(hook)) >= 4 { continue }
    places = nudges.map(nudge => Patch { at: hook + nudge * em, reach })
    var found = places.first_where(patch => patch.fits(stage, taken) and patch.fits(stage, ends))

    // The small map is hidden in the view of the whole town, so an order can't do without its sign.
    if found is none and game.shows_whole_town() and has_ordered(venue, game) {
      found = places.first_where(patch => patch.fits(stage, taken))
    }

    free = found else continue
    taken.push(free)
    hung.push(Sign { occasion: venue.occasion, at: free.at, font_size })
  }

  game.city.plan.venues.filter_map(
    venue => hung.first_where(sign => sign.occasion == venue.occasion)
  )
}

fn has_ordered(venue: Venue, game: Game) -> Bool {
  game.city.orders.any(order => order.occasion == venue.occasion)
}

// It's no larger than this, in ems. An order takes a second row.
fn sign_size(venue: Venue, game: Game) -> Vec2 {
  width = F32(venue.occasion.title.size) * 0.52 + 2.4
  if has_ordered(venue, game) { vec2(max(width, 6.6), 3.2) } else { vec2(width, 1.9) }
}

// A rectangle of the window, which extends by `reach` each way.
data Patch { at: Vec2, reach: Vec2 }

fn Patch.fits(self, stage: Stage, taken: [Patch]) -> Bool {
  @at.max(stage.from + @reach).min(stage.to - @reach) == @at
    and taken.all(other => ((other.at - @at) / (other.reach + @reach)).max_abs_component() >= 1)
}

pub fn Progress.new(game: Game) -> Progress {
  Progress {
    trail: sketch(game.night.cart.trail.map(stop => stop.at)),
    line: sketch(game.night.line.places),
    cart: game.night.cart.shown_at,
  }
}

fn sketch(points: [Point]) -> Text {
  var text = ""
  for k in 0..points.size by 6 {
    text.add("{points[k].x / grid.cell_size},{points[k].y / grid.cell_size} ")
  }

  text
}

pub view Signs(signs: [Sign], fed: [Occasion], orders: [OrderStatus]) {
  for sign in signs {
    ordered = orders.first_where(order => order.occasion == sign.occasion)
    <p
      class="sign panel"
      class.fed={fed.has(sign.occasion) and ordered is none}
      style.left="{sign.at.x * 100}%"
      style.font-size="{sign.font_size}px"
      style.top="{sign.at.y * 100}%"
    >
      {sign.occasion.title}
      if ordered is some(order) {
        <small class="order-{order.state.name}">
          <b class="order-badge">{order.badge()}</b>
          match order.state {
            :open => " {order.count}/{order_size}"
            :filled => " Filled"
            :missed => " Missed"
          }
        </small>
      }
    </p>
  }
}

pub view TownMap(plan: Plan, progress: Progress, fed: [Occasion], orders: [OrderStatus]) {
  <svg
    class="town-map panel"
    viewBox="0 0 {columns} {rows}"
    role="img"
    aria-label="A map of the town"
  >
    <rect class="beach" x={F64(beach_x)} width="40" height={rows}/>
    for k, street in plan.streets key k {
      <line
        x1={F64(street.from.x)}
        y1={F64(street.from.y)}
        x2={F64(street.to.x)}
        y2={F64(street.to.y)}
      />
    }
    for venue in plan.venues key venue.occasion {
      <circle
        class="venue"
        class.fed={fed.has(venue.occasion)}
        cx={F64(venue.center.x)}
        cy={F64(venue.center.y)}
        r="26"
      />
    }
    <polyline class="trail" points={progress.trail}/>
    <polyline class="queue" points={progress.line}/>
    for order in orders {
      venue = plan.venues.first_where(square => square.occasion == order.occasion) else continue
      <OrderMark order={order} at={venue.center}/>
    }
    <circle class="cart" cx={F64(progress.cart.x)} cy={F64(progress.cart.y)} r="11"/>
  </svg>
}

view OrderMark(order: OrderStatus, at: Vec2) {
  width = if order.state == :open { 68.0 } else { 100.0 }

  <g class="order-{order.state.name}">
    <rect x={F64(at.x) - width / 2} y={F64(at.y) - 34} width={width} height="68" rx="34"/>
    <text x={F64(at.x)} y={F64(at.y)}>{order.badge()}</text>
  </g>
}
