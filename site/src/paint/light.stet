// The light of a short winter's day, from early morning to dark.
import shading { Rgb, Vec3, cos, saturate, sin, srgb, vec3 }

pub data Light {
  // A unit vector toward the sun, with x east, y south and z up.
  sun: Vec3,
  sunlight: Rgb,
  skylight: Rgb,
  zenith: Rgb,
  horizon: Rgb,
  glow: Rgb,
}

table Hour  | at: F32 | sunlight: u32 | skylight: u32 | zenith: u32 | horizon: u32 | glow: u32 {
  sunrise   | 0.0     | 0xffdcb4      | 0x8496c0      | 0x3c78bc    | 0xdcd2d2     | 0xffc890
  morning   | 0.2     | 0xffeed2      | 0x8aa0c8      | 0x3872c4    | 0xc2d8ec     | 0xfff0d0
  afternoon | 0.6     | 0xffe8c4      | 0x8aa0c8      | 0x3a70bc    | 0xc6d8e8     | 0xffe8c0
  golden    | 0.82    | 0xffbc78      | 0x808cb8      | 0x40629f    | 0xdcc0b4     | 0xffb060
  sunset    | 0.93    | 0xf07c58      | 0x6c70a4      | 0x2c3c78    | 0xb88ca0     | 0xff7838
  dark      | 1.0     | 0x201828      | 0x46507c      | 0x0c1434    | 0x484878     | 0xa04838
}

// `share` is how much of the day has gone, from 0 to 1.
pub fn Light.at(share: F32) -> Light {
  before = Hour.all.last_where(hour => hour.at < share) else :sunrise
  after = Hour.all.first_where(hour => hour.at > before.at) else :dark
  blend = saturate((share - before.at) / max(after.at - before.at, 0.001))

  // The sun stays within 45 degrees of south, which `cast_shadows` relies on.
  west = (share - 0.5) * 1.55
  up = 0.5 * sin(0.62 + share * 2.6)
  Light {
    sun: vec3(-sin(west) * cos(up), cos(west) * cos(up), sin(up)),
    sunlight: srgb(before.sunlight).mix(srgb(after.sunlight), blend) * 2.0,
    skylight: srgb(before.skylight).mix(srgb(after.skylight), blend) * 1.25,
    zenith: srgb(before.zenith).mix(srgb(after.zenith), blend),
    horizon: srgb(before.horizon).mix(srgb(after.horizon), blend),
    glow: srgb(before.glow).mix(srgb(after.glow), blend),
  }
}
