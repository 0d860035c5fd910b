// The last passes, which make bright things glow and fit the light to the screen.
import graphics { Frame, Texture }
import shading { Rgb, Vec2, exp, smoothstep, transparent, vec2 }

const glow_height = 150

// The scene's highlights, blurred.
pub fn glow(edit frame: Frame, scene: Texture) -> Texture {
  width = (glow_height * frame.width / frame.height).clamp(1, 1024)
  texel = vec2(1 / F32(width), 1 / F32(glow_height))
  highlights = frame.render_to_texture(
    width,
    glow_height,
    transparent,
    (edit pass) => pass.fill(pixel => {
      var sum = shading.black
      for k in 0..9 {
        color = scene.sample(pixel.uv + vec2(F32(k % 3 - 1), F32(k / 3 - 1)) * texel / 3).rgb()
        sum += color * smoothstep(0.7, 2.5, color.r + color.g + color.b)
      }

      sum / 9
    }),
  )

  across = blur(edit frame, highlights, vec2(texel.x, 0))
  blur(edit frame, across, vec2(0, texel.y))
}

fn blur(edit frame: Frame, picture: Texture, step: Vec2) -> Texture {
  frame.render_to_texture(
    picture.width,
    picture.height,
    transparent,
    (edit pass) => pass.fill(pixel => {
      var sum = shading.black
      for k in -5..=5 {
        sum += picture.sample(pixel.uv + step * (F32(k) * 1.4)).rgb() * exp(-F32(k).abs() * 0.55)
      }

      sum / 3.5
    }),
  )
}

pub fn develop(scene: Texture, glowing: Texture, uv: Vec2) -> Rgb {
  vignette = 1.5 - (uv - 0.5).length_squared() * 1.1
  ((scene.sample(uv).rgb() + glowing.sample(uv).rgb() * 0.45) * vignette).map(film_curve)
}

// Bright colors roll off toward white, and the shadows are deepened a little.
fn film_curve(amount: F32) -> F32 { (1 - exp(-max(amount, 0.00001))).pow(1.22) }
