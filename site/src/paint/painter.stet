// Paints the landscape into pixels, a column at a time. It runs as Wasm.
import ../rules/compass { direction }
import ../rules/land { Land }
import ./camera { Camera }
import ./column { Column }
import ./light { Light }
import ./relief { cast_shadows, relief }
import ./sky { Air }
import ./texture { Texture, grain }

// `day_gone` runs from 0 in the morning to 1 at dark.
pub data Scene { camera: Camera, day_gone: F64, sea_level: F64 = 0.0 }

pub unique type Painter {
  heights: List<F32>,
  relief: Texture,
  grain: Texture,
  shadows_cast_at: F64? = none,
}

export fn new_painter(land: Land) -> Painter {
  heights = land.heights.map(height => F32(height))
  Painter { relief: relief(heights), grain: grain(), heights }
}

// Returns the red, green, blue and alpha of some columns of the scene, row by row.
export fn paint(
  edit painter: Painter,
  scene: Scene,
  left: u16,
  width: u16,
  height: u16,
) -> List<u8> {
  light = Light.at(F32(scene.day_gone))
  if not (painter.shadows_cast_at is some(then) and then.is_near(scene.day_gone, 0.0005)) {
    cast_shadows(edit painter.relief, painter.heights, light.sun)
    painter.shadows_cast_at = scene.day_gone
  }

  var bytes = List.filled(Int(width) * height * 4, u8(0))
  var column = Column(scene.camera, F32(scene.sea_level), height)
  for x in 0..Int(width) {
    air = Air(light, direction(scene.camera.bearing_at(F64(left + x) + 0.5)).to_f32())
    column.paint(painter.heights, painter.relief, painter.grain, air)
    for y, pixel in column.pixels { bytes.store_le32((y * width + x) * 4, pixel) }
  }

  bytes
}
