// What's drawn over the closing view: her route, and a bar that drops from each peak to its col.
import browser
import ../paint/camera { Camera, Projected }
import ../rules/compass { Point, nearest_spot, point_of }
import ../rules/day { Day }
import ../rules/range { Top }
import ../rules/units { Units }
import ./ink { Pen, line, ring, slate, width_of }
import ./peak_labels { color_of, lay_out_labels, tip_of }

const route_red = "#ff4f42"

// If a peak is chosen, that's the only one that's marked.
pub fn draw_panorama(pen: Pen, camera: Camera, day: Day, chosen: Size?, units: Units) {
  if chosen is none { draw_route(pen, camera, day) }
  for id in day.range.peaks() {
    if id == (chosen else id) {
      draw_bar(pen, camera, day.range.tops[id], color_of(day, id, chosen))
    }
  }

  lay_out_labels(camera, day, chosen, units, text => width_of(pen, text)).draw(pen)
}

fn draw_bar(pen: Pen, camera: Camera, top: Top, color: Str) {
  tip = tip_of(camera, top)
  col = camera.project(point_of(top.spot), F64(top.col()))
  for (shade, extra) in [(slate, 2.5), (color, 0.0)] {
    line(pen, (tip.x, tip.y), (col.x, col.y), shade, width: 3.0 + extra)
    line(pen, (col.x - 6.0, col.y), (col.x + 6.0, col.y), shade, width: 1.5 + extra)
  }
}

fn draw_route(pen: Pen, camera: Camera, day: Day) {
  pen.stroke_style = route_red
  pen.line_width = 2
  pen.line_join = :round
  pen.begin_path()
  for point in day.trail + [day.position] {
    at = on_ground(camera, day, point)
    pen.line_to(at.x, at.y)
  }

  pen.stroke()
  end = on_ground(camera, day, day.position)
  ring(pen, end.x, end.y, 7.0, route_red, 3.0)
}

fn on_ground(camera: Camera, day: Day, point: Point) -> Projected {
  camera.project(point, F64(day.range.land.height(nearest_spot(point))))
}
