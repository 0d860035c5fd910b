// Helps the player find their way, with a small map and a sign over each crowd that's in view.
import shading { Vec2, vec2 }
import ./game { Game }
import ./rules/books { order_size }
import ./rules/grid { Point, columns, rows }
import ./status { OrderStatus }
import ./town/plan { Plan, beach_x }
import ./town/venues { Occasion, half_size }

// `at` runs from (0, 0) to (1, 1) across the window.
pub data Sign { key occasion: Occasion, at: Vec2 }

// These are lists of points, as SVG writes them.
pub data Progress { trail: Text, line: Text, cart: Vec2 }

// A sign hangs over the top of its square, clear of the gate, and slides along it to stay in the
// window.
pub fn signs(game: Game) -> List<Sign> {
  game.city.plan.venues.filter_map(venue => {
    over_the_top = game.camera.uv_of(venue.center - vec2(17, half_size.y - 1))
    at = over_the_top.max(vec2(0.1, 0.2)).min(vec2(0.9, 0.84))
    is_in_view = venue.distance_to(game.camera.place_at(at)) < 4
    if is_in_view { Sign { occasion: venue.occasion, at } } else { none }
  })
}

pub fn Progress.new(game: Game) -> Progress {
  Progress {
    trail: sketch(game.night.cart.trail.map(stop => stop.at)),
    line: sketch(game.night.line.places),
    cart: game.night.cart.shown_at,
  }
}

fn sketch(points: [Point]) -> Text {
  var text = ""
  for k in 0..points.size by 6 {
    text.add("{points[k].x / grid.cell_size},{points[k].y / grid.cell_size} ")
  }

  text
}

pub view Signs(signs: [Sign], fed: [Occasion], orders: [OrderStatus]) {
  for sign in signs {
    ordered = orders.first_where(order => order.occasion == sign.occasion)
    <p
      class="sign panel"
      class.fed={fed.has(sign.occasion) and ordered is none}
      style.left="{sign.at.x * 100}%"
      style.top="{sign.at.y * 100}%"
    >
      {sign.occasion.title}
      if ordered is some(order) {
        <small class="order-{order.state.name}">
          <b class="order-badge">{order.badge()}</b>
          match order.state {
            :open => " {order.count}/{order_size}"
            :filled => " Filled"
            :missed => " Missed"
          }
        </small>
      }
    </p>
  }
}

pub view TownMap(plan: Plan, progress: Progress, fed: [Occasion], orders: [OrderStatus]) {
  <svg
    class="town-map panel"
    viewBox="0 0 {columns} {rows}"
    role="img"
    aria-label="A map of the town"
  >
    <rect class="beach" x={F64(beach_x)} width="40" height={rows}/>
    for k, street in plan.streets key k {
      <line
        x1={F64(street.from.x)}
        y1={F64(street.from.y)}
        x2={F64(street.to.x)}
        y2={F64(street.to.y)}
      />
    }
    for venue in plan.venues key venue.occasion {
      <circle
        class="venue"
        class.fed={fed.has(venue.occasion)}
        cx={F64(venue.center.x)}
        cy={F64(venue.center.y)}
        r="26"
      />
    }
    <polyline class="trail" points={progress.trail}/>
    <polyline class="queue" points={progress.line}/>
    for order in orders {
      venue = plan.venues.first_where(square => square.occasion == order.occasion) else continue
      <OrderMark order={order} at={venue.center}/>
    }
    <circle class="cart" cx={F64(progress.cart.x)} cy={F64(progress.cart.y)} r="11"/>
  </svg>
}

view OrderMark(order: OrderStatus, at: Vec2) {
  width = if order.state == :open { 68.0 } else { 100.0 }
  <g class="order-{order.state.name}">
    <rect x={F64(at.x) - width / 2} y={F64(at.y) - 34} width={width} height="68" rx="34"/>
    <text x={F64(at.x)} y={F64(at.y)}>{order.badge()}</text>
  </g>
}
