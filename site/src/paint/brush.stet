// Colors and simple shapes, which all of the drawings use.
import browser
import math { tau }
import ../world { Point }

pub type Pen = CanvasRenderingContext2D

pub data Color { red: F64, green: F64, blue: F64 }
pub Color is vector

pub fn rgb(red: F64, green: F64, blue: F64) -> Color { Color { red, green, blue } }

pub fn Color.toward(self, other: Color, part: F64) -> Color { self + (other - self) * part }

pub fn Color.css(self, opacity: F64 = 1.0) -> Text {
  "rgb({@red.round()} {@green.round()} {@blue.round()} / {opacity.to_fixed(3)})"
}

pub fn disc(pen: Pen, center: Point, radius: F64) {
  pen.begin_path()
  pen.arc(center.x, center.y, radius, 0, tau)
  pen.fill()
}

pub fn polygon(pen: Pen, corners: [Point]) {
  pen.begin_path()
  for corner in corners { pen.line_to(corner.x, corner.y) }
  pen.fill()
}

// A patch of color that fades to nothing at its edge.
pub fn glow(pen: Pen, center: Point, radius: F64, color: Color, opacity: F64) {
  light = pen.create_radial_gradient(center.x, center.y, 0, center.x, center.y, radius)
  light.add_color_stop(0, color.css(opacity))
  light.add_color_stop(0.45, color.css(opacity * 0.45))
  light.add_color_stop(1, color.css(0.0))
  pen.fill_style = light
  disc(pen, center, radius)
}
