// A picture is a plain list of shapes, from the back to the front. Only canvas.stet paints them.
import ./vector { Spot }

// Every picture is this high, and most are this wide. Each is scaled to fit its canvas.
pub const picture_size = 500.0

pub fn scale_to_fit(width: F64, height: F64, picture_width: F64) -> F64 {
  min(width / picture_width, height / picture_size)
}

pub data Color { red: F64, green: F64, blue: F64, alpha: F64 = 1.0 }

pub const white = rgb(0xffffff)
pub const ink = rgb(0x2b2320)

pub fn rgb(hex: Int) -> Color {
  Color { red: F64(hex / 65536), green: F64(hex / 256 % 256), blue: F64(hex % 256) }
}

pub fn Color.lit(self, light: F64) -> Color {
  Color { ..self, red: @red * light, green: @green * light, blue: @blue * light }
}

pub fn Color.faded(self, alpha: F64) -> Color { Color { ..self, alpha: @alpha * alpha } }

pub fn Color.mixed(self, other: Color, share: F64) -> Color {
  Color {
    ..self,
    red: @red + (other.red - @red) * share,
    green: @green + (other.green - @green) * share,
    blue: @blue + (other.blue - @blue) * share,
  }
}

pub type Shape =
  | polygon(corners: List<Spot>, color: Color)
  | line(from: Spot, to: Spot, color: Color, width: F64)
  | disc(center: Spot, radius: F64, color: Color)
  // Shapes that show only inside some outlines. Those go clockwise, so that none cancels another.
  | clipped(outlines: List<List<Spot>>, shapes: List<Shape>)

pub fn faded(shapes: [Shape], opacity: F64) -> List<Shape> {
  if opacity <= 0.0 { return [] }
  shapes.map(shape => match shape {
    :polygon(corners, color) => Shape.polygon(corners, color.faded(opacity))
    :line(from, to, color, width) => Shape.line(from, to, color.faded(opacity), width)
    :disc(center, radius, color) => Shape.disc(center, radius, color.faded(opacity))
    :clipped(outlines, inner) => Shape.clipped(outlines, faded(inner, opacity))
  })
}

// Shapes that belong at one distance from the viewer.
pub data Layer { nearness: F64, shapes: List<Shape> }

pub fn back_to_front(layers: [Layer]) -> List<Shape> {
  layers.sorted_by(layer => layer.nearness.ordered_bits()).flat_map(layer => layer.shapes)
}
