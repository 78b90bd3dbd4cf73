// The two canvases, and the loop that draws each frame. The landscape is on one, and the lines and
// labels are on another over it, which stays sharp however coarsely the landscape is painted.
import browser
import ../flight { Flight }
import ../game
import ../gaze { Viewport }
import ../overlay/compass_strip { draw_compass }
import ../overlay/eyepiece { draw_eyepiece }
import ../overlay/ink { Pen, width_of }
import ../overlay/landmarks { draw_landmarks }
import ../overlay/panorama { draw_panorama }
import ../overlay/peak_labels { sky_for_labels }
import ../paint/camera { Camera }
import ../paint/easel { Easel }
import ../paint/painter { Scene }
import ../preferences
import ../rules/cairn { Cairn }
import ../rules/notebook { Notebook }
import ../rules/units { Units }
import ../steering

const most_landscape_pixels = 2_600_000.0

pub view Stage() {
  <div
    class="stage"
    role="img"
    aria-label="The view"
    on.pointerdown={steering.press_pointer(event)}
    on.pointermove={steering.move_pointer(event)}
    on.pointerup={steering.lift_pointer(event)}
    on.pointercancel={steering.cancel_pointer(event)}
    on.mount={await animate(element)}
  >
    <canvas id="landscape"></canvas>
    <canvas id="overlay"></canvas>
  </div>
}

fn animate(stage: HTMLElement) {
  landscape = document.element("canvas#landscape").get_context("2d") else return
  overlay = document.element("canvas#overlay").get_context("2d") else return
  var easel = Easel(game.walker?.day.range.land else return, landscape)
  var last_marks: Marks? = none
  var last_frame = await Window.next_frame()
  loop {
    now = await Window.next_frame()

    // A hidden tab gets no frames, and that mustn't cost her any daylight.
    seconds = min(now - last_frame, 250.0) / 1000.0
    viewport = viewport_of(stage)
    game.advance(seconds, steering.turning(seconds), viewport)
    (width, height) = (viewport.width, viewport.height)
    scene = scene_to_draw(overlay, width, height) else return

    scale = min(window.device_pixel_ratio, (most_landscape_pixels / (width * height)).sqrt())
    fit(landscape.canvas, scene.camera.scaled(scale))
    easel.show(Scene { ..scene, camera: scene.camera.scaled(scale) }, now - last_frame)
    marks = Marks.now(scene)
    if marks != last_marks { draw_overlay(overlay, scene.camera) }
    last_marks = marks
    last_frame = now
  }
}

// The closing page has no controls.
fn viewport_of(stage: HTMLElement) -> Viewport {
  (width, height) = (F64(max(stage.client_width, 1)), F64(max(stage.client_height, 1)))
  controls_top = document.query_selector(".controls")?.get_bounding_client_rect().top else height
  Viewport { width, height, controls_top }
}

// The closing panorama leaves room for its labels, which the pen has to measure.
fn scene_to_draw(pen: Pen, width: F64, height: F64) -> Scene? {
  on_foot = try game.scene_on_foot(width, height)
  flight = game.flight else return on_foot
  flight.scene(on_foot, sky_for_labels(try game.walker?.day, width, text => width_of(pen, text)))
}

// Each label needs a sight line traced, so the overlay is only drawn again when one of these
// changes.
data Marks {
  scene: Scene,
  pixel_ratio: F64,
  notebook: Notebook,
  cairns: List<Cairn>,
  flight: Flight?,
  units: Units,
}

fn Marks.now(scene: Scene) -> Marks? {
  day = try game.walker?.day
  Marks {
    scene,
    pixel_ratio: window.device_pixel_ratio,
    notebook: day.notebook,
    cairns: day.cairns,
    flight: game.flight,
    units: preferences.units,
  }
}

fn draw_overlay(pen: Pen, camera: Camera) {
  wipe(pen, camera)
  walker = game.walker else return
  if game.flight is some(flight) {
    if flight.has_arrived() {
      draw_panorama(pen, camera, walker.day, flight.flooded, preferences.units)
    }

    return
  }

  draw_landmarks(pen, camera, walker, preferences.units)
  draw_eyepiece(pen, camera, walker, game.gaze?.level_raised else 0.0)
  draw_compass(pen, camera)
}

// Clears a canvas, and sets its pen to draw in the page's pixels.
fn wipe(pen: Pen, camera: Camera) {
  ratio = window.device_pixel_ratio
  fit(pen.canvas, camera.scaled(ratio))
  pen.set_transform(ratio, 0, 0, ratio, 0, 0)
  pen.clear_rect(0, 0, camera.width + 1.0, camera.height + 1.0)
}

// Setting a canvas's size erases it, so this only does that if the size has changed.
fn fit(canvas: HTMLCanvasElement, camera: Camera) {
  (width, height) = (camera.width.ceil().to_int_clamped(), camera.height.ceil().to_int_clamped())
  if canvas.width != width { canvas.width = width }
  if canvas.height != height { canvas.height = height }
}
