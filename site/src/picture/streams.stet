// Water on its way out of the plant.
import browser
import ./layout { Point, bearing, cell_radius, tilt }
import ./scene { Scene }
import ./shapes { Pen, fill_oval, stroke_with }
import ../rules/findings { Finding }
import ../rules/rosette { Cell }

// Draws a hint's route as an arrow, with dots that run along it.
pub fn paint_trace(pen: Pen, scene: Scene, finding: Finding) {
  color = if finding.outcome() == :leaks { "#ff7a45" } else { "#7fe3ff" }
  points = points_along(scene, finding.escape.route)
  width = cell_radius(scene.attempt.puzzle.rosette) * 0.2
  outline_line(pen, points)
  add_arrowhead(pen, points[points.size - 2], points[points.size - 1], width * 1.5)
  stroke_with(pen, "rgb(6 20 15 / 0.8)", width + 8.0)
  stroke_with(pen, color, width)

  outline_line(pen, points)
  stroke_running(pen, [5.0, 21.0], "white", width * 0.45, scene.seconds)
}

// A trickle from the edge of a full pool, which falls from the rim in drops.
pub fn paint_overflow(pen: Pen, scene: Scene, route: [Cell]) {
  var points = points_along(scene, route)
  points[0] = points[0].toward(points[1], 0.42)
  width = cell_radius(scene.attempt.puzzle.rosette) * 0.2
  outline_curve(pen, points)
  stroke_with(pen, "rgb(63 200 228 / 0.3)", width * 1.7)
  stroke_with(pen, "rgb(63 200 228 / 0.8)", width)
  stroke_running(
    pen,
    [16.0, 38.0, 5.0, 27.0],
    "rgb(255 255 255 / 0.4)",
    width * 0.35,
    scene.seconds,
  )

  lip = points[points.size - 1]
  for drop in 0..3 {
    fall = (scene.seconds * 0.9 + F64(drop) / 3.0) % 1.0
    color = "rgb(140 225 245 / {(1.0 - fall).to_fixed(2)})"
    fill_oval(pen, lip.x, lip.y + 8.0 + 110.0 * fall * fall, width * 0.34, width * 0.5, color)
  }
}

// The middle of each cell on a route, and then a point beyond the rim.
fn points_along(scene: Scene, route: [Cell]) -> List<Point> {
  last = route[route.size - 1]
  (edge, reach) = (scene.surface(last), cell_radius(scene.attempt.puzzle.rosette) * 1.3)
  outside = Point {
    x: edge.x + bearing(last).cos() * reach,
    y: edge.y + bearing(last).sin() * reach * tilt,
  }

  route.map(cell => scene.surface(cell)) + [outside]
}

fn outline_line(pen: Pen, points: [Point]) {
  pen.begin_path()
  for point in points { pen.line_to(point.x, point.y) }
}

fn outline_curve(pen: Pen, points: [Point]) {
  pen.begin_path()
  pen.move_to(points[0].x, points[0].y)
  for at in 1..points.size - 1 {
    end = points[at].toward(points[at + 1], if at == points.size - 2 { 1.0 } else { 0.5 })
    pen.quadratic_curve_to(points[at].x, points[at].y, end.x, end.y)
  }
}

fn add_arrowhead(pen: Pen, from: Point, tip: Point, size: F64) {
  backward = (from.y - tip.y).atan2(from.x - tip.x)
  for turn in [-0.65, 0.65] {
    pen.move_to(tip.x, tip.y)
    pen.line_to(tip.x + (backward + turn).cos() * size, tip.y + (backward + turn).sin() * size)
  }
}

fn stroke_running(pen: Pen, dashes: [F64], color: Str, width: F64, seconds: F64) {
  pen.set_line_dash(dashes)
  pen.line_dash_offset = -seconds * 60.0
  stroke_with(pen, color, width)
  pen.set_line_dash(List<F64>())
}
