// Flat color, laid on in the model's own coordinates.
import browser
import math { tau }
import ../model/solid { Color }
import ../plans/geometry { Point }
import ./camera { Camera }
import ./easing { mix }

// Gives a color in CSS. Light above 0 warms it toward the sun, and below 0 cools it toward shade.
pub fn lit(color: Color, light: F64 = 0.0, opacity: F64 = 1.0) -> Text {
  toward = if light > 0.0 { 0xfffaea } else { 0x33284a }
  parts = [16, 8, 0].map(
    shift => mix(F64((color >> shift) & 255), F64((toward >> shift) & 255), light.abs())
      .to_int_clamped()
  )
  "rgb({parts[0]} {parts[1]} {parts[2]} / {opacity})"
}

pub data Brush { pen: CanvasRenderingContext2D, camera: Camera }

pub fn Brush.wash(self, points: [Point], color: Str) {
  @follow(points)
  @pen.fill_style = color
  @pen.fill()
}

// A face is also outlined in its own color, or the background would show in the seams.
pub fn Brush.face(self, points: [Point], color: Str) {
  @wash(points, color)
  @pen.close_path()
  @pen.stroke_style = color
  @pen.line_width = 0.6
  @pen.stroke()
}

pub fn Brush.line(self, points: [Point], meters_wide: F64, color: Str) {
  @follow(points)
  @pen.stroke_style = color
  @pen.line_width = meters_wide * @camera.scale
  @pen.stroke()
}

pub fn Brush.ball(self, center: Point, radius: F64, color: Str) {
  at = @camera.pixel(center)
  @pen.begin_path()
  @pen.arc(at.x, at.y, radius * @camera.scale, 0, tau)
  @pen.fill_style = color
  @pen.fill()
}

fn Brush.follow(self, points: [Point]) {
  @pen.begin_path()
  for point in points {
    at = @camera.pixel(point)
    @pen.line_to(at.x, at.y)
  }
}
