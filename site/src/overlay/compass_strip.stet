// The points of the compass, along the top of the view.
import browser
import ../paint/camera { Camera }
import ../words { compass_point }
import ./ink { Pen, chalk, line, write }

pub fn draw_compass(pen: Pen, camera: Camera) {
  pen.save()
  pen.shadow_color = "rgb(10 20 50 / 0.8)"
  pen.shadow_blur = 3
  for bearing in 0..360 by 5 {
    x = camera.x_of(F64(bearing))
    if not -20.0 < x < camera.width + 20.0 { continue }
    line(pen, (x, 0.0), (x, if bearing % 15 == 0 { 9.0 } else { 5.0 }), chalk)
    if bearing % 45 == 0 { write(pen, compass_point(F64(bearing)), x, 20.0, chalk) }
  }

  pen.restore()
}
