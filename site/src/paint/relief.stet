// The shape of the ground and its shadows, as the painter needs them.
import shading { Vec2, Vec3, clamp, floor, mix, vec2 }
import ../rules/land { spacing }
import ./texture { Texel, Texture, side }

// `exposure` runs from -1 in a gully to 1 on a crest, and `above_shade` is the feet by which the
// ground clears the shadows.
pub data Shape { slope: Vec2, exposure: F32, above_shade: F32 }

pub inline fn Shape.of(texel: Texel) -> Shape {
  Shape { slope: vec2(texel[0], texel[1]), exposure: texel[2], above_shade: texel[3] }
}

// The Shape at each post, before `cast_shadows` has been called.
pub fn relief(heights: [F32]) -> Texture {
  require heights.size == side * side

  Texture.of((x, y) => {
    around = post(heights, x - 4, y)
      + post(heights, x + 4, y)
      + post(heights, x, y - 4)
      + post(heights, x, y + 4)
    [
      (post(heights, x + 1, y) - post(heights, x - 1, y)) / F32(2 * spacing),
      (post(heights, x, y + 1) - post(heights, x, y - 1)) / F32(2 * spacing),
      clamp((post(heights, x, y) - around / 4.0) / 45.0, -1.0, 1.0),
      0.0,
    ]
  })
}

fn post(heights: [F32], x: Int, y: Int) -> F32 {
  heights[y.clamp(0, side - 1) * side + x.clamp(0, side - 1)]
}

// Sets each post's `above_shade`. The sun is always in the south, so
// each row's shadows follow from the row to its south.
pub fn cast_shadows(edit relief: Texture, heights: [F32], sun: Vec3) {
  drift = sun.x / sun.y
  (shift, blend) = (if drift < 0.0 { -1 } else { 0 }, drift - floor(drift))
  fall = sun.z / sun.y * F32(spacing)
  var shade = [F32(0); side]
  for y in reverse 0..side {
    south = shade
    for x in 0..side {
      shadow = mix(south[max(x + shift, 0)], south[min(x + shift + 1, side - 1)], blend) - fall
      relief.points[y * side + x][3] = post(heights, x, y) - shadow
      shade[x] = max(shadow, post(heights, x, y))
    }
  }
}
