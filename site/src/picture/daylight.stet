// Paints the morning: light spreads from the lamp, and the plan turns and stands up as a model.
import browser
import math { tau }
import ../homes { Home }
import ../model/decor { decor_of }
import ../model/house
import ../model/solid { back_to_front }
import ../model/walk
import ../morning { Morning }
import ../plans/geometry { Area, Point }
import ../plans/survey { plan_of }
import ./brush { Brush, lit }
import ./camera { Camera }
import ./motion { Motion }
import ./people
import ./shapes

pub fn paint(pen: CanvasRenderingContext2D, canvas: Area, today: Morning, motion: Motion) {
  camera = Camera(motion.pose(today.home), motion.frame, canvas)
  pen.save()
  pen.line_cap = :round
  pen.line_join = :round
  if motion.light() < 1.0 {
    lamp = camera.pixel(plan_of(today.home).light)
    pen.begin_path()
    pen.arc(lamp.x, lamp.y, motion.light() * canvas.width().hypot(canvas.depth()), 0, tau)
    pen.clip()
  }

  paint_sky(pen, canvas, today.home)
  paint_birds(pen, canvas, motion.seconds)
  brush = Brush { pen, camera }
  figures = walk.figures(today, motion.walked)
  for part in back_to_front(house.build(today.home) + figures) {
    shapes.paint(brush, part, motion.seconds)
  }

  for figure in figures {
    if figure.shape is :actor(actor) { people.paint_name(brush, figure, actor) }
  }

  pen.restore()
}

fn paint_sky(pen: CanvasRenderingContext2D, canvas: Area, home: Home) {
  (center, radius) = (canvas.center(), 0.49 * min(canvas.width(), canvas.depth()))
  sky = pen.create_linear_gradient(0, center.y - radius, 0, center.y + radius)
  sky.add_color_stop(0, lit(decor_of(home).sky))
  sky.add_color_stop(0.5, lit(0xfff0d4))
  sky.add_color_stop(1, lit(0xfdd9a0, opacity: 0.0))
  pen.fill_style = sky
  pen.begin_path()
  pen.arc(center.x, center.y, radius, 0, tau)
  pen.fill()
}

fn paint_birds(pen: CanvasRenderingContext2D, canvas: Area, seconds: F64) {
  size = min(canvas.width(), canvas.depth())
  pen.begin_path()
  for bird in [0.0, 1.0, 2.3] {
    turn = seconds * 0.15 + bird
    at = canvas.center()
      + Point(0.36 + 0.08 * turn.cos_full_range(), 0.03 * (turn + bird).sin_full_range() - 0.4)
        * size
    wing = Point(0.014, 0.004 * (seconds * 4.0 + bird * 2.0).sin_full_range() - 0.003) * size
    for side in [-1.0, 1.0] {
      pen.move_to(at.x, at.y)
      pen.quadratic_curve_to(
        at.x + side * wing.x / 2.0,
        at.y - wing.x / 2.0,
        at.x + side * wing.x,
        at.y + wing.y,
      )
    }
  }

  pen.stroke_style = lit(0x73634f)
  pen.line_width = 1.2
  pen.stroke()
}
