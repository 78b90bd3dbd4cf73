// The canvas, and the loop that draws each frame.
import browser
import ./game
import ./island/island { Island }
import ./paint/camera { Camera }
import ./paint/easel { Easel }
import ./paint/painter { Scene }
import ./rules/compass { point_of }

fn animate(canvas: HTMLCanvasElement, isle: Island) {
  var easel = Easel(isle.range.land, canvas.get_context("2d") else return)
  altitude = F64(isle.range.land.height(isle.start) + 6)
  camera = Camera {
    position: point_of(isle.start),
    altitude,
    bearing: isle.bearing,
    tilt: 0.2,
    focal: 900.0,
    width: 1280.0,
    height: 720.0,
  }

  loop {
    _ = await Window.next_frame()
    easel.show(Scene { camera, day_gone: 0.0 }, 0.0)
  }
}

pub view Stage() {
  isle = game.island else return

  <canvas
    width="1280"
    height="720"
    role="img"
    aria-label="The view"
    on.mount={await animate(element, isle)}
  ></canvas>
}
