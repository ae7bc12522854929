// The figures on the cells: each leaf's height, each clue, and the pencil marks.
import browser
import ./colors { cream, deep_blue, ink, sand }
import ./layout { Point, clue_lift, mark_pitch, mark_size, marks_y, verdict_at }
import ./shapes { Pen, fill_oval, stroke_with, write }
import ./tadpoles
import ../rules/routes { Height }

pub data Label {
  at: Point,
  height: Height?,
  is_rooted: Bool,
  clue: Int?,
  is_met: Bool?,
  marks: List<Height>,
}

// A cell that has a clue shows it above the height. The sizes here suit a cell whose radius is 100.
pub fn paint(pen: Pen, labels: [Label], scale: F64, seconds: F64) {
  for cell, label in labels {
    pen.save()
    pen.translate(label.at.x, label.at.y)
    pen.scale(scale, scale)
    if not label.marks.is_empty() {
      paint_marks(pen, label.marks)
      pen.translate(0, -clue_lift)
    }

    match label.clue {
      none => {}
      some(0) => paint_dry_mark(pen)
      some(depth) => paint_tadpole_clue(pen, depth, seconds + F64(cell))
    }

    if label.is_met is some(is_met) { paint_verdict(pen, is_met) }
    if label.height is some(height) {
      (y, size) = if label.clue is none { (-4.0, 56.0) } else { (20.0, 42.0) }
      paint_height(pen, height, label.is_rooted, y, size)
    }

    pen.restore()
  }
}

// A rooted leaf's height is on a dark seed, and a placed leaf's is on a pale one.
fn paint_height(pen: Pen, height: Height, is_rooted: Bool, y: F64, size: F64) {
  (seed, figure) = if is_rooted { ("#22362c", cream) } else { (cream, ink) }
  fill_oval(pen, 0.0, y, size * 0.58, size * 0.58, seed)
  write(pen, "{height}", 0.0, y, size * 0.86, figure)
}

// They're on a square slip, so that a single mark isn't taken for a leaf.
fn paint_marks(pen: Pen, marks: [Height]) {
  pitch = mark_pitch(marks.size)
  width = pitch * F64(marks.size)
  pen.begin_path()
  pen.round_rect(-width / 2.0 - 3.0, marks_y - 19.0, width + 6.0, 38, 5)
  pen.fill_style = "#06140f"
  pen.fill()
  stroke_with(pen, "#8a9484", 2.0)
  for at, height in marks {
    write(
      pen,
      "{height}",
      pitch * (F64(at) + 0.5) - width / 2.0,
      marks_y,
      mark_size(marks.size),
      "#fff3b0",
    )
  }
}

const tag_y = -31.0

fn paint_tag(pen: Pen, half_width: F64, color: Str, edge: Str) {
  pen.begin_path()
  pen.round_rect(-half_width, tag_y - 24.0, half_width * 2.0, 48, 24)
  pen.fill_style = color
  pen.fill()
  stroke_with(pen, edge, 3.0)
}

fn paint_tadpole_clue(pen: Pen, depth: Int, seconds: F64) {
  paint_tag(pen, 54.0, "#c9f3ff", deep_blue)
  tadpoles.paint(pen, Point { x: -6.0, y: tag_y }, 0.0, 12.0, seconds * 5.0)
  write(pen, "{depth}", 28.0, tag_y, 40.0, deep_blue)
}

// A tick or a cross, on top of the clue's tag.
fn paint_verdict(pen: Pen, is_met: Bool) {
  Point { x, y } = verdict_at
  fill_oval(pen, x, y, 19.0, 19.0, if is_met { "#17803d" } else { "#d92d20" })
  stroke_with(pen, cream, 3.0)
  pen.begin_path()
  if is_met {
    pen.move_to(x - 9.0, y + 1.0)
    pen.line_to(x - 3.0, y + 7.0)
    pen.line_to(x + 9.0, y - 6.0)
  } else {
    for side in [-7.0, 7.0] {
      pen.move_to(x - side, y - 7.0)
      pen.line_to(x + side, y + 7.0)
    }
  }

  stroke_with(pen, "white", 5.0)
}

fn paint_dry_mark(pen: Pen) {
  paint_tag(pen, 46.0, sand, "#6b4510")
  write(pen, "dry", 0.0, tag_y - 3.0, 34.0, "#5a380a")
}
