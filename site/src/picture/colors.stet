// The picture's colors.
import ../rules/rosette { Ring, Rosette }

pub data Color { red: F64, green: F64, blue: F64 }

pub fn rgb(hex: Int) -> Color {
  Color { red: F64(hex >> 16), green: F64((hex >> 8) & 255), blue: F64(hex & 255) }
}

pub fn Color.toward(self, other: Color, share: F64) -> Color {
  Color {
    red: @red + (other.red - @red) * share,
    green: @green + (other.green - @green) * share,
    blue: @blue + (other.blue - @blue) * share,
  }
}

pub fn Color.lighter(self, share: F64) -> Color { @toward(rgb(0xfffde8), share) }

pub fn Color.darker(self, share: F64) -> Color { @toward(rgb(0x06140f), share) }

pub fn Color.css(self, opacity: F64 = 1.0) -> Text {
  "rgb({@red.round()} {@green.round()} {@blue.round()} / {opacity.to_fixed(2)})"
}

// From a bare cell up to the tallest leaf. Like many bromeliads, the plant is wine red low down.
// style.css has its own copy of the six heights' colors, so change the two together.
const leaf_colors = [0x16302a, 0x7d2a5c, 0xb8395f, 0xe0705a, 0xe3b255, 0xa9c852, 0x58b368]

// A leaf that's still growing has a color between those of two heights.
pub fn leaf_color(height: F64) -> Color {
  below = height.floor().to_int_clamped(0, leaf_colors.size - 2)
  rgb(leaf_colors[below]).toward(rgb(leaf_colors[below + 1]), height - F64(below))
}

pub type Line = solid | dashed | dotted

// Each ring has its own floor and edge, in its bare cells and in its row of supply.
pub table Bed | floor: Literal | edge: Literal | line: Line {
  rim         | "#2e3466"      | "#9aa2e6"     | :dashed
  middle      | "#174a36"      | "#7fc7a0"     | :solid
  inner       | "#573419"      | "#e0ad78"     | :dotted
}

pub fn bed_of(rosette: Rosette, ring: Ring) -> Bed {
  if ring == rosette.rim { :rim } else if ring == 2 { :middle } else { :inner }
}

pub const ink = "#10201a"
pub const cream = "#fff8e1"
pub const sand = "#f6dfa8"
pub const deep_blue = "#0b4a73"
