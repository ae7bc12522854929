// The water that stands in a cell. Each is a whole hexagon, so that neighbors join into one pool.
import browser
import math { tau }
import ./colors { rgb }
import ./layout { Point, tilt }
import ./shapes { Pen, corners, outline_polygon, scatter, stroke_with }

pub fn paint(pen: Pen, surface: Point, radius: F64, depth: F64) {
  color = rgb(0x3fc8e4).toward(rgb(0x0f5fb4), ((depth - 1.0) / 3.0).clamp(0.0, 1.0))
  outline_polygon(pen, corners(surface, radius * 1.004), 0.0)
  pen.fill_style = color.css(min(depth * 2.0, 0.9))
  pen.fill()
}

// Rings that spread from where drops land.
pub fn paint_ripples(pen: Pen, surface: Point, radius: F64, cell: Int, seconds: F64, count: Int) {
  for ripple in 0..count {
    time = seconds * (0.35 + 0.4 * F64(ripple)) + scatter(cell, ripple)
    (drop, age) = (time.floor().to_int_clamped(0, 1_000_000), time - time.floor())
    x = surface.x + (scatter(drop, cell + ripple) - 0.5) * radius * 0.8
    y = surface.y + (scatter(drop, cell + ripple + 40) - 0.5) * radius * 0.7
    pen.begin_path()
    pen.ellipse(x, y, radius * 0.45 * age, radius * 0.45 * age * tilt, 0, 0, tau)
    stroke_with(pen, "rgb(255 255 255 / {(0.55 * (1.0 - age)).to_fixed(2)})", 2.5)
  }
}
