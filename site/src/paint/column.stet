// Paints one column of pixels. The textures are read for a whole stretch of it first, and the
// colors are worked out in a second loop, so that both loops can use vector instructions.
import shading { Rgb, Rgba, Vec2, saturate, sqrt, vec2 }
import ../rules/land { spacing }
import ./camera { Camera }
import ./profile { Profile }
import ./relief { Shape }
import ./sky { Air }
import ./surface { land_color, sea_color }
import ./texture { Grain, Texel, Texture, low_bits }

// Ground that's less than this far above the sea is painted as water.
const tide_line: F32 = 0.5

// `rises` and `cloud_distances` have the slope of each row's sight line, and how far off it meets
// the clouds.
pub type Column {
  camera: Camera,
  sea_level: F32,
  profile: Profile,
  rises: List<F32>,
  cloud_distances: List<F32>,
  pub readonly pixels: List<u32>,
}

pub fn Column.new(camera: Camera, sea_level: F32, rows: Size) -> Column {
  rises = List.filled_by(rows, row => F32((camera.horizon() - F64(row)) / camera.focal))
  Column {
    camera,
    sea_level,
    profile: Profile(camera, rows),
    cloud_distances: rises.map(rise => 120.0 / (max(rise, 0.0) + 0.12)),
    rises,
    pixels: List.filled(rows, u32(0)),
  }
}

pub fn Column.paint(edit self, heights: [F32], relief: Texture, grain: Texture, air: Air) {
  @profile.trace(heights, @sea_level, @camera, air.ahead)
  var row = @profile.skyline
  paint_sky(grain, air, @rises[..row], @cloud_distances[..row], edit @pixels[..row])

  (distances, altitudes) = (@profile.row_distances[..], @profile.row_altitudes[..])
  shore = @sea_level + tide_line
  while row < @pixels.size {
    is_sea = altitudes[row] < shore
    run = altitudes[row..].find_where(altitude => (altitude < shore) != is_sea)
    end = row + (run else @pixels.size - row)
    if is_sea {
      paint_sea(grain, air, @camera, distances[row..end], edit @pixels[row..end])
    } else {
      paint_land(
        relief,
        grain,
        air,
        @camera,
        distances[row..end],
        altitudes[row..end],
        edit @pixels[row..end],
      )
    }

    row = end
  }

  @soften_edges()
}

simd fn paint_sky(grain: Texture, air: Air, rises: [F32], distances: [F32], edit pixels: [u32]) {
  require rises.size == distances.size == pixels.size

  var puffs = blank(pixels.size)
  downwind = vec2(air.ahead.x * 0.6 + air.ahead.y * 0.2, air.ahead.y * 1.1)
  grain.add_along(vec2(0.0, 0.0), downwind, distances, edit puffs)
  for i in 0..pixels.size { pixels[i] = to_pixel(air.sky(Grain.of(puffs[i]), rises[i])) }
}

simd fn paint_sea(grain: Texture, air: Air, camera: Camera, distances: [F32], edit pixels: [u32]) {
  require distances.size == pixels.size

  eye = F32(camera.altitude)
  swell = vec2(1.0 / 22.0, 1.0 / 9.0)
  var waves = blank(pixels.size)
  from = camera.position.to_f32().times(swell)
  grain.add_along(from, air.ahead.times(swell), distances, edit waves, reach: 60_000.0)
  for i in 0..pixels.size {
    color = sea_color(air, Grain.of(waves[i]), eye / distances[i])
    pixels[i] = to_pixel(air.through_haze(color, distances[i], eye * 0.5))
  }
}

simd fn paint_land(
  relief: Texture,
  grain: Texture,
  air: Air,
  camera: Camera,
  distances: [F32],
  altitudes: [F32],
  edit pixels: [u32],
) {
  require distances.size == altitudes.size == pixels.size

  (from, eye) = (camera.position.to_f32(), F32(camera.altitude))
  var shapes = blank(pixels.size), grains = blank(pixels.size)
  relief.add_along(from / F32(spacing), air.ahead / F32(spacing), distances, edit shapes)

  // Finer grain comes in as the ground gets nearer. Far off, it would only flicker.
  grain.add_along(from / 11.0, air.ahead / 11.0, distances, edit grains)
  grain.add_along(from * 0.7, air.ahead * 0.7, distances, edit grains, strength: 0.8, reach: 3000.0)
  grain.add_along(from * 9.0, air.ahead * 9.0, distances, edit grains, strength: 0.8, reach: 200.0)
  for i in 0..pixels.size {
    color = land_color(air, Shape.of(shapes[i]), Grain.of(grains[i]), altitudes[i])
    pixels[i] = to_pixel(air.through_haze(color, distances[i], (altitudes[i] + eye) * 0.5))
  }
}

inline fn blank(count: Size) -> List<Texel> { List.filled(count, [F32(0); 4]) }

fn Column.soften_edges(edit self) {
  for edge in @profile.edges {
    ridge = Rgba.from_bytes(@pixels.get(edge.row + 1) else continue)
    behind = Rgba.from_bytes(@pixels[edge.row])
    @pixels[edge.row] = behind.mix(ridge, saturate(edge.cover)).to_bytes()
  }
}

inline fn to_pixel(color: Rgb) -> u32 {
  to_byte(color.r) | (to_byte(color.g) << 8) | (to_byte(color.b) << 16) | 0xff00_0000
}

// A square root is close enough to the screen's own curve.
inline fn to_byte(part: F32) -> u32 { low_bits(sqrt(saturate(part)) * 255.0) & 0xff }
