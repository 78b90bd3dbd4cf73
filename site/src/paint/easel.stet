// Puts the painter's pixels on a canvas. While the scene is changing it's painted small enough to
// keep up, and stretched. Once it holds still, it's painted again in full, a strip in each frame.
import browser
import ../rules/land { Land }
import ./painter { Painter, Scene, new_painter, paint }

const wanted_frame_ms = 24.0
const fewest_pixels = 90_000.0
const most_pixels = 900_000.0

// A scene is only sharpened after this many frames, so that the pauses in a drag don't flicker.
const frames_to_settle = 4

pub type Easel {
  painter: Painter,
  pen: CanvasRenderingContext2D,
  sketch: OffscreenCanvas,
  shown: Scene? = none,
  still_frames: Int = frames_to_settle,
  sharp_columns: Int = 0,
  pixels_a_frame: F64 = 250_000.0,
}

pub fn Easel.new(land: Land, pen: CanvasRenderingContext2D) -> Easel {
  Easel { painter: new_painter(land), pen, sketch: OffscreenCanvas(1, 1) }
}

// Call this in every frame, with the milliseconds since the last. The scene is in the canvas's
// pixels.
pub fn Easel.show(edit self, scene: Scene, frame_ms: F64) {
  if @shown != scene {
    if @still_frames == 0 { @keep_pace(frame_ms) }
    @paint_sketch(scene)
    (@shown, @still_frames, @sharp_columns) = (scene, 0, 0)
  } else if @still_frames < frames_to_settle {
    @still_frames += 1
  } else if F64(@sharp_columns) < scene.camera.width {
    @paint_strip(scene)
  }
}

// This settles on the size that takes `wanted_frame_ms`.
fn Easel.keep_pace(edit self, frame_ms: F64) {
  change = max(1.0 + 0.002 * (wanted_frame_ms - frame_ms), 0.8)
  @pixels_a_frame = (@pixels_a_frame * change).clamp(fewest_pixels, most_pixels)
}

fn Easel.paint_sketch(edit self, scene: Scene) {
  scale = min((@pixels_a_frame / (scene.camera.width * scene.camera.height)).sqrt(), 1.0)
  camera = scene.camera.scaled(scale)
  image = @picture(Scene { ..scene, camera }, 0, camera.width)
  @sketch.width = image.width
  @sketch.height = image.height
  @sketch.get_context("2d")?.put_image_data(image, 0, 0)
  @pen.draw_image(@sketch, 0, 0, F64(image.width) / scale, F64(image.height) / scale)
}

fn Easel.paint_strip(edit self, scene: Scene) {
  width = min(@pixels_a_frame / scene.camera.height, scene.camera.width - F64(@sharp_columns))
  image = @picture(scene, @sharp_columns, width)
  @pen.put_image_data(image, @sharp_columns, 0)
  @sharp_columns += image.width
}

fn Easel.picture(edit self, scene: Scene, left: Int, width: F64) -> ImageData {
  (columns, rows) = (whole_pixels(width), whole_pixels(scene.camera.height))
  ImageData(Uint8ClampedArray(paint(edit @painter, scene, u16(left), columns, rows)), columns)
}

fn whole_pixels(length: F64) -> u16 { u16(length.ceil().to_int_clamped(1, 65_535)) }
