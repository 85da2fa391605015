// Paints the figures, as wooden toys that always face the eye.
import browser
import ../model/solid { Color, Solid }
import ../model/staging { Figure }
import ../model/walk { Actor, ankle_height }
import ../plans/geometry { Point }
import ./brush { Brush, lit }
import ./camera { Camera, Pose }

const skin: Color = 0xf0c29c
const dark: Color = 0x35291f

pub fn paint(brush: Brush, solid: Solid, actor: Actor, seconds: F64) {
  flat = Brush { ..brush, camera: facing_the_eye(brush.camera, solid) }
  brush.pen.global_alpha = actor.opacity
  brush.wash(
    solid.area.grown(0.06).corners(z: solid.bottom - ankle_height),
    lit(dark, opacity: 0.16),
  )
  match actor.figure.build {
    :dog => dog(flat, actor.figure, seconds)
    :skirted | :trousered => person(flat, actor.figure, seconds)
  }

  brush.pen.global_alpha = 1
}

// Names are painted last, so that nothing hides them.
pub fn paint_name(brush: Brush, solid: Solid, actor: Actor) {
  if not brush.camera.has_room_for_names() { return }
  pen = brush.pen
  at = name_point(brush.camera, solid, actor.figure)
  pen.global_alpha = actor.opacity * brush.camera.pose.rise
  pen.font = brush.camera.font()
  pen.text_align = :center
  pen.line_width = 3.5
  pen.stroke_style = lit(0xfffaea, opacity: 0.85)
  pen.stroke_text(actor.figure.name, at.x, at.y)
  pen.fill_style = lit(dark)
  pen.fill_text(actor.figure.name, at.x, at.y)
}

// The pixel at the middle of a name's baseline.
fn name_point(camera: Camera, solid: Solid, figure: Figure) -> Point {
  facing_the_eye(camera, solid).pixel(Point(0, -figure.height - 0.14))
}

// A camera whose origin is between the figure's feet, with y pointing down the screen.
fn facing_the_eye(camera: Camera, solid: Solid) -> Camera {
  Camera {
    pose: Pose { pivot: Point(0, 0), degrees: 0 },
    origin: camera.pixel(solid.area.center().at_height(solid.bottom - ankle_height)),
    scale: camera.scale * camera.pose.rise * 0.9,
  }
}

fn person(brush: Brush, figure: Figure, seconds: F64) {
  sway = 0.02 * (seconds * 1.1 + figure.height * 9.0).sin_full_range()
  head = Point(sway, 0.18 - figure.height)
  neck = head + Point(0, 0.25)
  (hem, flare) = if figure.build == :skirted { (neck.y * 0.3, 0.23) } else { (neck.y * 0.52, 0.14) }
  for side in [-1.0, 1.0] {
    brush.line([Point(side * 0.07, hem), Point(side * 0.07, -0.03)], 0.1, lit(0x4a4048))
    brush.line(
      [neck + Point(side * 0.13, 0.02), Point(side * 0.23, neck.y * 0.55)],
      0.09,
      lit(figure.clothes, light: -0.25),
    )
  }

  brush.face(
    [neck + Point(-0.12, -0.05), neck + Point(0.12, -0.05), Point(flare, hem), Point(-flare, hem)],
    lit(figure.clothes),
  )
  if figure.build == :skirted {
    brush.line([head + Point(-0.1, 0.08), head + Point(0.1, 0.08)], 0.22, lit(figure.hair))
  }

  brush.ball(head, 0.19, lit(figure.hair))
  brush.ball(head + Point(0, 0.055), 0.145, lit(skin))
  for side in [-0.055, 0.055] { brush.ball(head + Point(side, 0.05), 0.017, lit(dark)) }
}

fn dog(brush: Brush, figure: Figure, seconds: F64) {
  coat = lit(figure.clothes)
  for x in [-0.24, -0.15, 0.17, 0.26] { brush.line([Point(x, -0.3), Point(x, -0.02)], 0.07, coat) }

  brush.line(
    [Point(0.3, -0.4), Point(0.44 + 0.07 * (seconds * 9.0).sin_full_range(), -0.6)],
    0.06,
    coat,
  )
  brush.line([Point(-0.18, -0.35), Point(0.2, -0.35)], 0.26, coat)
  brush.ball(Point(-0.3, -0.56), 0.14, coat)
  brush.line([Point(-0.35, -0.52), Point(-0.48, -0.51)], 0.11, coat)
  brush.line([Point(-0.24, -0.63), Point(-0.2, -0.5)], 0.09, lit(figure.hair))
  brush.ball(Point(-0.53, -0.53), 0.035, lit(dark))
  brush.ball(Point(-0.36, -0.6), 0.02, lit(dark))
}
