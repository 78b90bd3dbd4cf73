// The color of the ground and the sea at one point.
import shading { Rgb, Vec2, Vec4, saturate, smoothstep, sqrt, srgb, vec2, vec3 }
import ./relief { Shape }
import ./sky { Air }
import ./texture { Grain }

const grass = srgb(0x5c6e3a)
const moor = srgb(0x8a7a4e)
const heather = srgb(0x604836)
const rock = srgb(0x5f5b58)
const snow = srgb(0xb9bec6)
const sand = srgb(0xb5a888)
const deep_water = srgb(0x173f58)

pub inline fn land_color(air: Air, shape: Shape, grain: Grain, altitude: F32) -> Rgb {
  steepness = shape.slope.length()
  cragginess = 0.8 * steepness + 0.3 * grain.bump + 0.2 * shape.exposure + 0.00015 * altitude
  rocky = smoothstep(0.98, 1.1, cragginess)

  // Snow slides off steep ground, and blows off crests into gullies.
  snow_line =
    1600.0 + 520.0 * (steepness + grain.bump) + 260.0 * shape.exposure - 300.0 * grain.patch
  snowy =
    smoothstep(-40.0, 40.0, altitude - snow_line - 500.0 * smoothstep(1400.0, 700.0, altitude))

  plants = grass
    .mix(moor, saturate(0.15 + 0.0007 * altitude + 0.5 * shape.exposure + 0.35 * grain.bump))
    .mix(heather, 0.8 * smoothstep(0.1, 0.6, grain.patch + 0.3 * grain.bump))
  bare = plants.mix(rock, rocky).mix(sand, smoothstep(22.0, 8.0, altitude))
  cover = (bare * (1.0 + 0.22 * grain.bump)).mix(snow, snowy)

  roughness = (0.45 + rocky) * (1.0 - 0.7 * snowy)
  cover.times(light_on(air, shape, shape.slope + grain.slope * roughness))
}

inline fn light_on(air: Air, shape: Shape, slope: Vec2) -> Rgb {
  normal = vec3(-slope.x, -slope.y, 1.0) * (1.0 / sqrt(1.0 + slope.length_squared()))
  sun = saturate(normal.dot(air.light.sun) * 0.9 + 0.1) * smoothstep(-14.0, 8.0, shape.above_shade)
  open_sky = 0.55 + 0.7 * normal.z + 0.22 * shape.exposure - 0.15 * normal.x
  air.light.sunlight * sun + air.light.skylight * open_sky
}

// `dip` is how steeply she looks down at the water, which mirrors more of the sky at a glance.
pub inline fn sea_color(air: Air, wave: Grain, dip: F32) -> Rgb {
  glance = 1.0 / (1.0 + 3.0 * dip)
  glitter = air.sun_path * saturate(0.3 + 2.0 * wave.slope.y) * glance
  water = deep_water.times(air.light.skylight + air.light.sunlight * 0.3)
  water.mix(air.clear_sky(0.25 + dip), glance * glance * (0.6 + 0.12 * wave.bump))
    + air.light.sunlight * (0.6 * glitter)
}
