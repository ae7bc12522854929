// The long blades that fan out from under the rosette. They're only there to look at.
import browser
import math { tau }
import ./colors { Color, rgb }
import ./layout { cell_radius, tilt }
import ./shapes { Pen, scatter, stroke_with }
import ../rules/rosette { Rosette }

// A circle of blades. Its reach is how far they stick out past the rim.
data Whorl { reach: F64, width: F64, turn: F64, shade: F64 }

const blades_in_whorl = 11

const whorls = [
  Whorl { reach: 400.0, width: 84.0, turn: 0.15, shade: 0.62 },
  Whorl { reach: 270.0, width: 80.0, turn: 0.65, shade: 0.36 },
  Whorl { reach: 150.0, width: 70.0, turn: 0.2, shade: 0.08 },
]

pub fn paint(pen: Pen, rosette: Rosette) {
  rim = cell_radius(rosette) * (F64(rosette.rim) * 1.62 + 0.9)
  pen.save()
  pen.translate(0, 26)
  pen.scale(1, tilt)
  for layer, whorl in whorls {
    for index in 0..blades_in_whorl {
      length = rim + whorl.reach * (0.8 + 0.35 * scatter(index, layer + 3))
      bend = (scatter(index, layer + 6) - 0.5) * 90.0
      pen.save()
      pen.rotate((F64(index) + whorl.turn) * tau / F64(blades_in_whorl))
      paint_blade(pen, length, whorl.width * (0.55 + rim / 800.0), bend, whorl.shade)
      pen.restore()
    }
  }

  paint_shadow(pen, rim)
  pen.restore()
}

// The blade points along the x axis, and its tip is off to one side by `bend`.
fn paint_blade(pen: Pen, length: F64, width: F64, bend: F64, shade: F64) {
  flush = pen.create_linear_gradient(0, 0, length, 0)
  flush.add_color_stop(0.4, rgb(0x1d5c3c).darker(shade).css())
  flush.add_color_stop(0.8, rgb(0x4d9c4c).darker(shade).css())
  flush.add_color_stop(0.89, rgb(0x8a9a48).darker(shade).css())
  flush.add_color_stop(0.97, rgb(0xe23d78).darker(shade).css())
  pen.begin_path()
  pen.move_to(0, -width * 0.5)
  add_edge(pen, length, -width, bend)
  pen.bezier_curve_to(length * 0.86, width + bend * 0.6, length * 0.6, width * 1.15, 0, width * 0.5)
  pen.fill_style = flush
  pen.fill()
  stroke_with(pen, "rgb(4 18 12 / 0.45)", 2.5)

  // One half is in shade, which folds the blade along its middle.
  pen.begin_path()
  pen.move_to(0, -width * 0.5)
  add_edge(pen, length, -width, bend)
  pen.bezier_curve_to(length * 0.86, bend * 0.6, length * 0.6, 0, 0, 0)
  pen.fill_style = "rgb(4 18 12 / 0.2)"
  pen.fill()

  pen.begin_path()
  for share in [-0.62, -0.3, 0.3, 0.62] {
    pen.move_to(0, width * share * 0.5)
    add_edge(pen, length, width * share, bend)
  }

  stroke_with(pen, rgb(0xe6f5b0).darker(shade).css(0.16), 2.0)
}

fn add_edge(pen: Pen, length: F64, offset: F64, bend: F64) {
  pen.bezier_curve_to(length * 0.6, offset * 1.15, length * 0.86, offset + bend * 0.6, length, bend)
}

fn paint_shadow(pen: Pen, rim: F64) {
  shadow = pen.create_radial_gradient(0, 0, rim * 0.8, 0, 0, rim * 1.22)
  shadow.add_color_stop(0, "rgb(3 14 10 / 0.95)")
  shadow.add_color_stop(1, "rgb(3 14 10 / 0)")
  pen.begin_path()
  pen.arc(0, 0, rim * 1.22, 0, tau)
  pen.fill_style = shadow
  pen.fill()
}
