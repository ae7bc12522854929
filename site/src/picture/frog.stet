// The tadpoles' mother, a strawberry poison frog, who watches from a blade beside the rosette.
import browser
import ./layout { Point }
import ./shapes { Pen, fill_oval, stroke_with }

const red = "#f0452e"
const dark_red = "#b92a22"
const blue = "#3566d6"

// `joy` goes from 0 to 1. A joyful frog hops and sings.
pub fn paint(pen: Pen, perch: Point, joy: F64, seconds: F64) {
  hop = joy * max((seconds * 4.0).sin(), 0.0) * 30.0
  fill_oval(pen, perch.x, perch.y + 44.0, 68.0 - hop * 0.5, 14.0, "rgb(3 14 10 / 0.45)")
  pen.save()
  pen.translate(perch.x, perch.y - hop)
  for side in [-1.0, 1.0] { paint_hind_leg(pen, side, hop) }
  paint_body(pen, joy, seconds)
  for side in [-1.0, 1.0] {
    paint_foreleg(pen, side)
    paint_eye(pen, side, seconds % 4.7 > 4.55)
  }

  pen.restore()
}

fn paint_body(pen: Pen, joy: F64, seconds: F64) {
  fill_oval(pen, 0.0, 10.0, 39.0, 35.0, dark_red)
  fill_oval(pen, 0.0, 15.0, 27.0, 27.0, "#ff7d52")
  throat = 12.0 + (1.2 + 4.0 * joy) * (1.0 + (seconds * 5.0).sin())
  fill_oval(pen, 0.0, -4.0, throat * 1.5, throat, "#ffb088")
  fill_oval(pen, 0.0, -24.0, 41.0, 24.0, red)
  for side in [-1.0, 1.0] { fill_oval(pen, side * 5.0, -28.0, 1.6, 1.6, dark_red) }

  pen.begin_path()
  pen.move_to(-24, -18)
  pen.quadratic_curve_to(0, -9.0 + 9.0 * joy, 24, -18)
  stroke_with(pen, "#6e1412", 2.6)
}

fn paint_eye(pen: Pen, side: F64, is_blinking: Bool) {
  x = side * 25.0
  fill_oval(pen, x, -43.0, 16.0, 16.0, red)
  fill_oval(pen, x, -43.0, 11.5, if is_blinking { 1.5 } else { 11.5 }, "#14121c")
  if not is_blinking { fill_oval(pen, x - 4.0, -47.0, 3.6, 3.6, "white") }
}

fn paint_hind_leg(pen: Pen, side: F64, hop: F64) {
  fill_oval(pen, side * 44.0, 19.0 + hop * 0.2, 15.0, 27.0, blue, turn: side * 0.5)
  for (x, y) in [(50.0, 6.0), (44.0, 20.0), (53.0, 16.0)] {
    fill_oval(pen, side * x, y + hop * 0.2, 2.4, 2.4, "#15265e")
  }

  paint_toes(pen, side * 46.0, 41.0 + hop * 0.4, side * 13.0)
}

fn paint_foreleg(pen: Pen, side: F64) {
  pen.begin_path()
  pen.move_to(side * 29.0, 4)
  pen.quadratic_curve_to(side * 30.0, 26, side * 19.0, 41)
  stroke_with(pen, "#4a7df0", 10.0)
  paint_toes(pen, side * 19.0, 42.0, 0.0)
}

fn paint_toes(pen: Pen, x: F64, y: F64, lean: F64) {
  for spread in [-10.0, 0.0, 10.0] {
    (tip_x, tip_y) = (x + lean + spread, y + 9.0 - spread.abs() * 0.35)
    pen.begin_path()
    pen.move_to(x, y)
    pen.line_to(tip_x, tip_y)
    stroke_with(pen, "#4a7df0", 4.5)
    fill_oval(pen, tip_x, tip_y, 3.8, 3.8, "#7ea6ff")
  }
}
