// Outlines and lettering that several parts of the picture use.
import browser
import math { tau }
import ./layout { Point, half_width, tilt }

pub type Pen = CanvasRenderingContext2D

// A hexagon's corners, clockwise from the top.
pub fn corners(center: Point, radius: F64) -> List<Point> {
  offsets = [(0.0, -1.0), (1.0, -0.5), (1.0, 0.5), (0.0, 1.0), (-1.0, 0.5), (-1.0, -0.5)]
  offsets.map(((x, y)) => Point {
    x: center.x + x * half_width * radius,
    y: center.y + y * tilt * radius,
  })
}

pub fn outline_polygon(pen: Pen, points: [Point], rounding: F64) {
  start = points[points.size - 1].toward(points[0], 0.5)
  pen.begin_path()
  pen.move_to(start.x, start.y)
  for at, point in points {
    next = points[(at + 1) % points.size]
    pen.arc_to(point.x, point.y, next.x, next.y, rounding)
  }

  pen.close_path()
}

pub fn outline_hexagon(pen: Pen, center: Point, radius: F64) {
  outline_polygon(pen, corners(center, radius), radius * 0.2)
}

pub fn fill_oval(pen: Pen, x: F64, y: F64, width: F64, height: F64, color: Str, turn: F64 = 0.0) {
  pen.begin_path()
  pen.ellipse(x, y, width, height, turn, 0, tau)
  pen.fill_style = color
  pen.fill()
}

pub fn stroke_with(pen: Pen, color: Str, width: F64) {
  pen.stroke_style = color
  pen.line_width = width
  pen.stroke()
}

// Writes a figure with its middle at the point.
pub fn write(pen: Pen, text: Str, x: F64, y: F64, size: F64, color: Str) {
  pen.font = "700 {size.round()}px ui-rounded, system-ui, sans-serif"
  pen.text_align = :center
  pen.fill_style = color
  pen.fill_text(text, x, y + size * 0.36)
}

// A number from 0 to 1 that looks random, but is the same in every frame.
pub fn scatter(index: Int, salt: Int) -> F64 {
  wave = (F64(index) * 12.9898 + F64(salt) * 78.233).sin() * 43758.5453
  wave - wave.floor()
}
