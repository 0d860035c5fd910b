// A night that's being played, and the camera that watches it.
import ./picture/camera { Camera }
import ./rules/apprentice { Apprentice }
import ./rules/night { Night }
import ./town/city { City }

pub type Game {
  pub readonly city: City,
  pub readonly night: Night,
  pub readonly camera: Camera,
  apprentice: Apprentice,
}

pub fn Game.new(seed: u32, aspect: F32) -> Game {
  city = City(seed)
  start = camera.following(city.start.place(), city.start.place(), 1, aspect)
  Game { night: Night(city), camera: start, apprentice: Apprentice(city), city }
}

pub fn Game.resize(edit self, aspect: F32) { @camera.aspect = aspect }

pub fn Game.step(edit self) {
  @apprentice.play(edit @night)
  @night.step()
  @camera.glide(@wanted_camera(), 0.02)
}

fn Game.wanted_camera(self) -> Camera {
  if @night.outcome() is not none { return camera.whole_town(@camera.aspect) }
  camera.following(@night.cart.grill().place(), @night.tail().place(), 1, @camera.aspect)
}
