// The sky, and the haze that makes far hills pale.
import shading { Rgb, Vec2, Vec3, saturate, smoothstep, sqrt, vec2, vec3 }
import ./light { Light }
import ./texture { Grain }

// What one column of pixels has in common. `sun_path` is 1 where the sun glitters on the sea.
pub data Air { light: Light, ahead: Vec2, sun_path: F32, horizon: Rgb }

pub fn Air.new(light: Light, ahead: Vec2) -> Air {
  facing = 0.5 + 0.5 * ahead.dot(light.sun.xy().normalize_or_zero())
  Air {
    light,
    ahead,
    sun_path: smoothstep(0.985, 1.0, facing).powi(4),
    horizon: light.horizon.mix(light.glow, 0.7 * facing.powi(7)),
  }
}

pub inline fn Air.clear_sky(self, slope: F32) -> Rgb {
  low = 1.0 / (1.0 + 3.2 * max(slope, 0.0))
  @light.zenith.mix(@horizon, low * low)
}

pub inline fn Air.sky(self, puff: Grain, slope: F32) -> Rgb {
  off_sun = 1.0 - vec3(@ahead.x, @ahead.y, slope).dot(@light.sun) / sqrt(1.0 + slope * slope)
  halo = 0.7 / (1.0 + 160.0 * off_sun) + 4.0 * smoothstep(0.00016, 0.0001, off_sun)
  clear = @clear_sky(slope) + @light.glow * halo

  thickness = puff.patch + 0.14 * puff.bump
  lit = @horizon * 0.55 + @light.sunlight * 0.27 + @light.glow * min(halo, 0.7)
  cloud = lit.mix(@light.skylight * 0.7 + @light.sunlight * 0.14, smoothstep(0.45, 1.3, thickness))
  clear.mix(cloud, smoothstep(0.12, 0.7, thickness) * saturate(slope * 7.0) * 0.9)
}

// The haze lies thickest in the glens, and turns from blue to the color of the horizon.
pub inline fn Air.through_haze(self, color: Rgb, distance: F32, altitude: F32) -> Rgb {
  depth = distance / (20_000.0 + 0.004 * altitude * altitude)
  haze = 1.0 - 1.0 / (1.0 + depth * (0.7 + 0.6 * depth))
  color.mix(@horizon.mix(@light.zenith, 0.6 * (1.0 - haze)), haze)
}
