// Falling rain, and the cloud that darkens the forest while it lasts.
import browser
import ./shapes { Pen, scatter, stroke_with }

const drops = 170
const slant = 0.16

// Covers a view of this size, whose middle is at the origin. `strength` goes from 0 to 1.
pub fn paint(pen: Pen, width: F64, height: F64, strength: F64, seconds: F64) {
  if strength < 0.02 { return }
  pen.fill_style = "rgb(8 24 44 / {(0.3 * strength).to_fixed(2)})"
  pen.fill_rect(-width / 2.0, -height / 2.0, width, height)

  pen.begin_path()
  for drop in 0..drops {
    fall = seconds * (1.1 + 0.7 * scatter(drop, 1)) + scatter(drop, 2)
    y = (fall - fall.floor() - 0.5) * height * 1.2
    x = (scatter(drop, 3) - 0.5) * width * 1.2 - y * slant
    length = 30.0 + 40.0 * scatter(drop, 1)
    pen.move_to(x, y)
    pen.line_to(x - length * slant, y + length)
  }

  stroke_with(pen, "rgb(205 238 255 / {(0.55 * strength).to_fixed(2)})", 2.2)
}
