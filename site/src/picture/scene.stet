// Draws a night in a city. The lamplight is drawn first, in a texture that lights everything else.
import browser
import gpu
import graphics { Frame, RenderPass, Texture }
import random
import shading { black, transparent }
import ../rules/night { Night }
import ../town/city { City }
import ../town/houses { Compounds }
import ./camera { Camera }
import ./figure { Figure }
import ./figures
import ./film
import ./grill_cart
import ./guide
import ./trail
import ./haze { Haze }
import ./lamps { Lamp }
import ./roofs { Roofs }
import ./shot { Shot }
import ./terrain { Terrain, town_uv }

// All that's kept on the GPU for one city. It can be made again if the GPU is lost.
pub type Scene {
  terrain: Terrain,
  roofs: Roofs,
  townsfolk: gpu.Buffer<Figure>,
  lamps: gpu.Buffer<Lamp>,
  town_light: Texture,
}

pub fn Scene.new(city: City) -> Scene {
  var rng = random.stream(city.seed, 1)
  ground = Terrain(city)
  town_lamps = gpu.Buffer.of(lamps.put_up(city, edit rng))
  Scene {
    town_light: lamps.bake(town_lamps, ground.map),
    terrain: ground,
    townsfolk: figures.townsfolk(city.people),
    roofs: Roofs(Compounds(city, edit rng)),
    lamps: town_lamps,
  }
}

pub fn Scene.draw(self, canvas: HTMLCanvasElement, night: Night, camera: Camera) {
  var frame = Frame.new(canvas)
  shot = Shot(camera.view(), frame.height, night.now)
  (half_width, half_height) = (frame.width.ceil_div(2), frame.height.ceil_div(2))
  smoke = Haze(edit frame, shot, @terrain.map, night)
  oil_lamps = trail.oil_lamps(night, shot)
  lights = frame.render_to_texture(half_width, half_height, transparent, (edit pass) => {
    @draw_lights(edit pass, shot, smoke)
    lamps.shine(edit pass, oil_lamps + [grill_cart.coal_light(night, shot)])
  })

  picture = frame.render_to_texture(frame.width, frame.height, transparent, (edit pass) => {
    @draw_town(edit pass, shot, lights, night)
    smoke.draw(edit pass, shot)
    haze.draw_gusts(edit pass, shot, night.air.gusts)
    lamps.draw_bulbs(edit pass, shot, gpu.Buffer.of(oil_lamps))
    grill_cart.draw(edit pass, shot, night)
    guide.draw(edit pass, shot, night)
  })

  glow = film.glow(edit frame, picture)
  frame.render_to_screen(black, (edit pass) => {
    pass.fill(pixel => film.develop(picture, glow, pixel.uv))
  })
}

fn Scene.draw_lights(self, edit pass: RenderPass, shot: Shot, smoke: Haze) {
  pass.camera = shot.view
  pass.fill(
    pixel => @town_light.sample(town_uv(pixel.position_2d())).rgb() + smoke.light_at(pixel.uv)
  )
}

fn Scene.draw_town(self, edit pass: RenderPass, shot: Shot, lights: Texture, night: Night) {
  pass.camera = shot.view
  @terrain.draw(edit pass, shot, lights)
  @roofs.draw(edit pass, shot, lights)
  trail.draw(edit pass, shot, night.cart.trail)
  figures.draw_townsfolk(edit pass, shot, lights, @townsfolk, night.crowd)
  figures.draw_customers(edit pass, shot, lights, night)
  lamps.draw_bulbs(edit pass, shot, @lamps)
}
