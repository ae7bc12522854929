// The cells of the rosette. Each is a column as tall as its leaf, or a hollow if it's still bare.
import browser
import ./colors { Bed, Color, bed_of, leaf_color }
import ./layout { Point, bearing, cell_radius, center, rise, tilt }
import ./shapes { Pen, corners, outline_hexagon, outline_polygon, stroke_with }
import ../rules/rosette { Cell, Rosette, ring_of }

// A leaf is a little smaller than its cell, so that there's a seam between neighbors.
const fit = 0.975

pub fn paint(pen: Pen, rosette: Rosette, cell: Cell, height: F64) {
  radius = cell_radius(rosette) * fit
  top = center(rosette, cell, height)
  if height < 0.05 {
    return paint_hollow(pen, bed_of(rosette, ring_of(cell)), top, radius)
  }

  color = leaf_color(height)
  paint_wall(pen, top, radius, height, rise(rosette), color)
  outline_hexagon(pen, top, radius)
  pen.fill_style = color.darker(0.1).css()
  pen.fill()
  stroke_with(pen, color.lighter(0.3).css(0.7), 1.5)
  paint_blade(pen, cell, top, radius, color)
}

fn paint_hollow(pen: Pen, bed: Bed, floor: Point, radius: F64) {
  outline_hexagon(pen, floor, radius * 0.97)
  pen.fill_style = bed.floor
  pen.fill()
  outline_hexagon(pen, floor, radius * 0.84)
  dashes: List<F64> = match bed.line {
    :solid => []
    :dashed => [radius * 0.16, radius * 0.12]
    :dotted => [0.0, radius * 0.12]
  }

  pen.set_line_dash(dashes)
  stroke_with(pen, bed.edge, if bed.line == :dotted { 4.5 } else { 2.5 })
  pen.set_line_dash(List<F64>())
}

// The wall has a line for each step of height.
fn paint_wall(pen: Pen, top: Point, radius: F64, height: F64, rise: F64, color: Color) {
  upper = corners(top, radius)
  lower = corners(Point { x: top.x, y: top.y + height * rise }, radius)
  light = pen.create_linear_gradient(top.x - radius * 0.15, 0, top.x + radius * 0.15, 0)
  light.add_color_stop(0, color.darker(0.42).css())
  light.add_color_stop(1, color.darker(0.6).css())
  outline_polygon(pen, [upper[5], upper[0], upper[1], lower[2], lower[3], lower[4]], radius * 0.2)
  pen.fill_style = light
  pen.fill()

  pen.begin_path()
  for step in 1..height.ceil().to_int_clamped(1, 6) {
    drop = F64(step) * rise
    pen.move_to(upper[4].x + 2.0, upper[4].y + drop)
    pen.arc_to(upper[3].x, upper[3].y + drop, upper[2].x, upper[2].y + drop, radius * 0.2)
    pen.line_to(upper[2].x - 2.0, upper[2].y + drop)
  }

  stroke_with(pen, "rgb(0 0 0 / 0.2)", 1.5)
}

// The blade on top of a column points away from the heart.
fn paint_blade(pen: Pen, cell: Cell, top: Point, radius: F64, color: Color) {
  pen.save()
  pen.translate(top.x, top.y)
  pen.scale(radius, radius * tilt)
  pen.rotate(bearing(cell))
  sheen = pen.create_linear_gradient(-0.8, 0, 0.85, 0)
  sheen.add_color_stop(0, color.darker(0.06).css())
  sheen.add_color_stop(1, color.lighter(0.38).css())
  pen.begin_path()
  pen.move_to(0.86, 0)
  pen.bezier_curve_to(0.45, 0.78, -0.8, 0.9, -0.8, 0)
  pen.bezier_curve_to(-0.8, -0.9, 0.45, -0.78, 0.86, 0)
  pen.fill_style = sheen
  pen.fill()

  pen.begin_path()
  for spread in [-0.62, 0.0, 0.62] {
    pen.move_to(-0.76, 0)
    pen.quadratic_curve_to(-0.05, spread, 0.84, 0)
  }

  stroke_with(pen, color.darker(0.5).css(0.2), 0.02)
  pen.restore()
}
