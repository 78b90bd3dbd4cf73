// The colors and strokes of all that's drawn over the landscape.
import browser

pub type Pen = CanvasRenderingContext2D

pub const chalk = "#fbf7ee"
pub const amber = "#ffc55c"
pub const ice = "#a5d8f3"
pub const slate = "rgb(16 22 34 / 0.78)"

pub fn line(pen: Pen, from: (F64, F64), to: (F64, F64), color: Str, width: F64 = 1.0) {
  pen.stroke_style = color
  pen.line_width = width
  pen.begin_path()
  pen.move_to(from.0, from.1)
  pen.line_to(to.0, to.1)
  pen.stroke()
}

// Writes some words, centered on a point.
pub fn write(pen: Pen, words: Str, x: F64, y: F64, color: Str, size: Int = 13) {
  pen.font = "600 {size}px system-ui, sans-serif"
  pen.text_align = :center
  pen.text_baseline = :middle
  pen.fill_style = color
  pen.fill_text(words, x, y)
}
