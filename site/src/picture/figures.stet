// Draws everyone. Those who haven't smelled the smoke stay on the GPU, and the customers are sent
// to it for each frame.
import gpu
import graphics { RenderPass, Texture }
import math { tau }
import shading { Quad, direction, gray, rgb, smoothstep }
import ../rules/cart { Cart }
import ../rules/crowd { Crowd, Customer }
import ../rules/grid { Point }
import ../rules/line { Departure }
import ../rules/night { Night, departure_ticks }
import ../rules/stall { warning_ticks }
import ../town/people { Person }
import ./figure { Figure }
import ./shot { Shot }

pub fn townsfolk(people: [Person]) -> gpu.Buffer<Figure> {
  figures = List.filled_by(people.size, number => {
    person = people[number]
    is_dancing = person.occasion is some(:wedding | :concert | :dambe)
    Figure {
      ..Figure(number, person.occasion, person.spot.place()),
      stroll: person.stroll,
      bounce: if is_dancing { 0.17 } else { 0.06 },
    }
  })

  gpu.Buffer.of(figures.sorted_by(figure => figure.place.y))
}

pub fn draw_townsfolk(
  edit pass: RenderPass,
  shot: Shot,
  lights: Texture,
  figures: gpu.Buffer<Figure>,
  crowd: Crowd,
) {
  // Numbers are much quicker to send to the GPU than Bools.
  has_left = gpu.Buffer.of(crowd.has_smelled.map(has_smelled => u32(Int(has_smelled))))
  pass.draw_quads(
    figures,
    :alpha,
    figure => if has_left.items()[figure.number] == 1 {
      Quad.square(figure.place, 0)
    } else {
      figure.quad(shot)
    },
    (pixel, figure) => figure.color_at(pixel, shot, lights),
  )
}

pub fn draw_customers(edit pass: RenderPass, shot: Shot, lights: Texture, night: Night) {
  var figures = night.departures.map(gone => leaving(gone, night))
  for follower in night.followers {
    figures.push(Figure { ..dressed(follower.customer, follower.at), bounce: 0.2, glow: 0.7 })
  }

  for k, queuer in night.line.stall.queue {
    figures.push(
      waiting(dressed(queuer.customer, night.line.places[k]), queuer.leaves_at - night.now)
    )
  }

  figures.push(mallam(night.cart))
  figures.sort_by(figure => figure.place.y)
  draw(edit pass, shot, lights, figures)
}

pub fn draw(edit pass: RenderPass, shot: Shot, lights: Texture, figures: List<Figure>) {
  pass.draw_quads(
    gpu.Buffer.of(figures),
    :alpha,
    figure => figure.quad(shot),
    (pixel, figure) => figure.color_at(pixel, shot, lights),
  )
}

// The seller stands beside the grill, in a pale blue robe and a red cap.
fn mallam(cart: Cart) -> Figure {
  place = cart.shown_at
    + (cart.shown_at - cart.counter().place()).normalize_or_zero().perpendicular() * 2.3
  Figure {
    number: 0,
    place,
    cloth: rgb(0.35, 0.55, 0.9),
    headwear: rgb(0.9, 0.03, 0.02),
    quirk: 0.5,
    glow: 2,
  }
}

fn dressed(customer: Customer, at: Point) -> Figure {
  Figure(customer.number, customer.occasion, at.place())
}

fn waiting(figure: Figure, ticks_left: Int) -> Figure {
  temper = smoothstep(warning_ticks, 0, F32(ticks_left))
  Figure {
    ..figure,
    cloth: figure.cloth.mix(rgb(1.2, 0.02, 0.02), temper),
    bounce: 0.02 + temper * 0.18,
    glow: 1,
  }
}

// They wander off, and fade from sight.
fn leaving(gone: Departure, night: Night) -> Figure {
  figure = dressed(gone.customer, gone.from)
  progress = F32(night.now - gone.tick) / departure_ticks
  heading = direction(figure.quirk * tau)
  Figure {
    ..figure,
    place: figure.place + heading * night.walls.ground.sight(figure.place, heading, progress * 9),
    cloth: if gone.is_fed { figure.cloth } else { gray(0.2) },
    opacity: smoothstep(1, 0.5, progress),
  }
}
