// Draws a night in a city. The lamplight is drawn first, in a texture that lights everything else.
import browser
import gpu
import graphics { Frame, RenderPass, Texture }
import random
import shading { black, transparent }
import ../rules/night { Night }
import ../town/city { City }
import ../town/houses { Compounds }
import ../town/venues { Venue }
import ./camera { Camera }
import ./figure { Figure }
import ./figures
import ./film
import ./grill_cart
import ./guide
import ./haze { Haze }
import ./lamps { Lamp }
import ./markers
import ./props { Props }
import ./roofs { Roofs }
import ./shot { Shot }
import ./show
import ./terrain { Terrain, town_uv }
import ./trail

// All that's kept on the GPU for one city. It can be made again if the GPU is lost.
pub type Scene {
  terrain: Terrain,
  roofs: Roofs,
  props: Props,
  venues: List<Venue>,
  townsfolk: gpu.Buffer<Figure>,
  lamps: gpu.Buffer<Lamp>,
  town_light: Texture,
}

pub fn Scene.new(city: City) -> Scene {
  var lamp_rng = random.stream(city.seed, 1), house_rng = random.stream(city.seed, 2)
  ground = Terrain(city)
  town_lamps = gpu.Buffer.of(lamps.put_up(city, edit lamp_rng))
  Scene {
    town_light: lamps.bake(town_lamps, ground.map),
    terrain: ground,
    roofs: Roofs(Compounds(city, edit house_rng)),
    props: Props(city.plan.venues),
    venues: city.plan.venues,
    townsfolk: figures.townsfolk(city.people),
    lamps: town_lamps,
  }
}

pub fn Scene.draw(self, canvas: HTMLCanvasElement, night: Night, camera: Camera) {
  var frame = Frame.new(canvas)
  shot = Shot(camera.view(), frame.height, night.now)
  smoke = Haze(edit frame, shot, @terrain.map, night)
  (half_width, half_height) = (frame.width.ceil_div(2), frame.height.ceil_div(2))
  lights = frame.render_to_texture(half_width, half_height, transparent, (edit pass) => {
    pass.camera = shot.view
    @draw_lights(edit pass, shot, smoke, night)
  })

  picture = frame.render_to_texture(frame.width, frame.height, transparent, (edit pass) => {
    pass.camera = shot.view
    @draw_town(edit pass, shot, lights, night)
    draw_trade(edit pass, shot, smoke, night)
  })

  glow = film.glow(edit frame, picture)
  frame.render_to_screen(black, (edit pass) => {
    pass.fill(pixel => film.develop(picture, glow, pixel.uv))
  })
}

fn Scene.draw_lights(self, edit pass: RenderPass, shot: Shot, smoke: Haze, night: Night) {
  pass.fill(
    pixel => @town_light.sample(town_uv(pixel.position_2d())).rgb() * max(shot.mains, 0.06)
      + smoke.light_at(pixel.uv)
  )
  spotlights = @venues.flat_map(venue => show.spotlights(venue, shot))
  lamps.shine(
    edit pass,
    spotlights + trail.oil_lamps(night, shot) + [grill_cart.coal_light(night, shot)],
  )
}

fn Scene.draw_town(self, edit pass: RenderPass, shot: Shot, lights: Texture, night: Night) {
  @terrain.draw(edit pass, shot, lights)
  @roofs.draw(edit pass, shot, lights)
  props.draw(edit pass, shot, lights, @props.grounded)
  figures.draw(edit pass, shot, lights, @venues.flat_map(show.performers))
  figures.draw_townsfolk(edit pass, shot, lights, @townsfolk, night.crowd)
  props.draw(edit pass, shot, lights, @props.overhead)
  trail.draw(edit pass, shot, night.cart.trail)
  trail.draw_shadow(edit pass, night.line.places)
  figures.draw_customers(edit pass, shot, lights, night)
  if shot.mains > 0 { lamps.draw_bulbs(edit pass, shot, @lamps) }
  lamps.draw_bulbs(
    edit pass,
    shot,
    gpu.Buffer.of(@venues.flat_map(venue => show.bulbs(venue, shot))),
  )
}

// The grill, the markers and the guide go over the smoke, so that the player never loses them.
fn draw_trade(edit pass: RenderPass, shot: Shot, smoke: Haze, night: Night) {
  smoke.draw(edit pass, shot)
  haze.draw_gusts(edit pass, shot, night.air.gusts)
  lamps.draw_bulbs(edit pass, shot, gpu.Buffer.of(trail.oil_lamps(night, shot)))
  grill_cart.draw(edit pass, shot, night)
  markers.draw(edit pass, shot, night)
  guide.draw(edit pass, shot, night)
}
