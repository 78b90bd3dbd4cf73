// The colors and strokes of all that's drawn over the landscape.
import browser
import math { tau }

pub type Pen = CanvasRenderingContext2D

pub const chalk = "#fbf7ee"
pub const amber = "#ffc55c"
pub const ice = "#a5d8f3"
pub const slate = "rgb(16 22 34 / 0.78)"

const font = "600 13px system-ui, Arial, sans-serif"

pub fn line(pen: Pen, from: (F64, F64), to: (F64, F64), color: Str, width: F64 = 1.0) {
  pen.stroke_style = color
  pen.line_width = width
  pen.begin_path()
  pen.move_to(from.0, from.1)
  pen.line_to(to.0, to.1)
  pen.stroke()
}

// Writes some words, centered on a point.
pub fn write(pen: Pen, words: Str, x: F64, y: F64, color: Str) {
  pen.font = font
  pen.text_align = :center
  pen.text_baseline = :middle
  pen.fill_style = color
  pen.fill_text(words, x, y)
}

pub fn width_of(pen: Pen, words: Str) -> F64 {
  pen.font = font
  pen.measure_text(words).width
}

pub fn ring(pen: Pen, x: F64, y: F64, radius: F64, color: Str, width: F64) {
  pen.stroke_style = color
  pen.line_width = width
  pen.begin_path()
  pen.arc(x, y, radius, 0, tau)
  pen.stroke()
}
