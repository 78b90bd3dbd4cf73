// Grids of numbers that can be read between their points.
import shading { Vec2, floor, mix, vec2 }
import extra/perlin { Noise }
import ../rules/land { island_side }

// A texture has a point for each of an island's posts, and then repeats.
pub const side = island_side

// Four numbers, as an array so that one vector instruction works on them all.
pub type Texel = [F32; 4]

pub data Texture { points: List<Texel> } where points.size == side * side

pub fn Texture.of(point: fn(Int, Int) -> Texel) -> Texture {
  Texture { points: List.filled_by(side * side, i => point(i % side, i / side)) }
}

// Reads the texture at `from + step * distance` for each distance, and adds it to that sample. The
// weight starts at `strength`, and fades to nothing at `reach`.
pub simd fn Texture.add_along(
  self,
  from: Vec2,
  step: Vec2,
  distances: [F32],
  edit samples: [Texel],
  strength: F32 = 1.0,
  reach: F32 = 1e30,
) {
  require samples.size == distances.size

  fade = strength / reach
  for i, distance in distances {
    if distance >= reach { continue }
    (x, y) = (from.x + step.x * distance, from.y + step.y * distance)
    (east, south) = (x - floor(x), y - floor(y))
    (left, top) = (wrapped(floor(x)), wrapped(floor(y)))
    (right, bottom) = ((left + 1) % side, (top + 1) % side)
    (a, b) = (@points[top * side + left], @points[top * side + right])
    (c, d) = (@points[bottom * side + left], @points[bottom * side + right])
    weight = strength - fade * distance
    var sum = samples[i]
    for k in 0..4 {
      sum[k] += mix(mix(a[k], b[k], east), mix(c[k], d[k], east), south) * weight
    }

    samples[i] = sum
  }
}

// A whole number as a row or a column of a texture.
pub inline fn wrapped(whole: F32) -> u32 { low_bits(whole) % side }

// Rounds a number of less than four million, and gives its lowest 22 bits. Adding 1.5 times 2^23
// leaves them at the end of the float, which is far quicker in vectors than a checked conversion.
pub inline fn low_bits(number: F32) -> u32 { (number + 12_582_912.0).bits() & 0x3f_ffff }

// The roughness that rock, grass, cloud and waves are all made from. `patch` is a softer pattern
// that has nothing to do with the bumps.
pub data Grain { slope: Vec2, bump: F32, patch: F32 }

pub inline fn Grain.of(texel: Texel) -> Grain {
  Grain { slope: vec2(texel[0], texel[1]), bump: texel[2], patch: texel[3] }
}

pub fn grain() -> Texture {
  rough = Noise { grid_spacing: 32.0, seed: 1, kind: :tiled(16), octaves: 5, gain: 0.85 }
  soft = Noise { grid_spacing: 64.0, seed: 2, kind: :tiled(8), octaves: 5, gain: 0.55 }
  bumps = List.filled_by(
    side * side,
    i => F32(rough.sample(F64(i % side) + 0.4, F64(i / side) + 0.3) * 4.0),
  )
  Texture.of((x, y) => {
    here = bumps[y * side + x]
    (east, south) = (bumps[y * side + (x + 1) % side], bumps[(y + 1) % side * side + x])
    [east - here, south - here, here, F32(soft.sample(F64(x), F64(y)) * 3.0)]
  })
}
