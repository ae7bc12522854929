import browser
import ./layout { Point }
import ./shapes { Pen, fill_oval }

const skin = "#1a2230"

// `size` is half the length of its body, and its tail beats once for each turn of `beat`.
pub fn paint(pen: Pen, at: Point, heading: F64, size: F64, beat: F64) {
  (near, far) = (beat.sin() * 0.5, (beat - 1.8).sin() * 0.55)
  pen.save()
  pen.translate(at.x, at.y)
  pen.rotate(heading)
  pen.scale(size, size)
  pen.begin_path()
  pen.move_to(-0.5, -0.5)
  pen.bezier_curve_to(-1.5, near - 0.4, -2.2, -near - 0.2, -3.2, far)
  pen.bezier_curve_to(-2.2, -near + 0.3, -1.5, near + 0.4, -0.5, 0.5)
  pen.fill_style = skin
  pen.fill()
  fill_oval(pen, 0.0, 0.0, 1.05, 0.85, skin)
  for side in [-0.38, 0.38] {
    fill_oval(pen, 0.45, side, 0.24, 0.24, "white")
    fill_oval(pen, 0.52, side, 0.12, 0.12, skin)
  }

  pen.restore()
}

// Swims round and round an oval that reaches from one point to another, which may be the same.
pub fn paint_swimming(pen: Pen, home: Point, away: Point, radius: F64, seconds: F64) {
  at = lap(home, away, radius, seconds)
  ahead = lap(home, away, radius, seconds + 0.05)
  paint(pen, at, (ahead.y - at.y).atan2(ahead.x - at.x), radius * 0.15, seconds * 11.0)
}

fn lap(home: Point, away: Point, radius: F64, seconds: F64) -> Point {
  (along, across) = ((seconds * 0.7).cos(), (seconds * 0.7).sin())
  heading = (away.y - home.y).atan2(away.x - home.x)
  middle = home.toward(away, 0.5 + 0.42 * along)
  Point {
    x: middle.x + (along * heading.cos() - across * heading.sin()) * radius * 0.3,
    y: middle.y + (along * heading.sin() + across * heading.cos()) * radius * 0.25,
  }
}
