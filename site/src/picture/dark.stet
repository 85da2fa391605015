// Paints the night: the plans of the homes that are still possible, laid over one another.
import browser
import math { tau }
import ../homes { Home }
import ../inks { ink }
import ../night { Night }
import ../plans/geometry { Area, Point }
import ../plans/survey { plan_of }
import ./camera { Camera, Pose }
import ./easing { progress, scatter }
import ./marks { mark }
import ./motion { Motion }
import ./sketch { Line, Weight }

const grains_per_meter = 9.0
const seconds_to_mark = 1.3

pub fn paint(pen: CanvasRenderingContext2D, canvas: Area, night: Night, motion: Motion) {
  pen.save()
  pen.global_composite_operation = :lighter
  pen.line_cap = :round
  for home in Home.all {
    erased = motion.erased(night, home)
    if erased == 1.0 { continue }
    camera = Camera(motion.pose(home), motion.frame, canvas)
    Chalk { pen, camera, brightness: motion.brightness_of(home), erased }.draw(
      home,
      marks_so_far(home, night, motion),
    )
  }

  paint_sleeper(
    pen,
    Camera(Pose { pivot: Point(0, 0), degrees: 0 }, motion.frame, canvas),
    motion.seconds,
  )
  pen.restore()
}

fn marks_so_far(home: Home, night: Night, motion: Motion) -> List<Line> {
  var lines = List<Line>()
  for index, step in night.steps {
    whole = mark(home, step.reach)
    drawn = F64(whole.size) * progress(motion.since_step(index), 0.0, seconds_to_mark)
    lines.extend(whole[..drawn.to_int_clamped(0, whole.size)])
    if step.erased.has(home) { break }
  }

  lines
}

// The player is a small light that breathes.
fn paint_sleeper(pen: CanvasRenderingContext2D, camera: Camera, seconds: F64) {
  (x, y) = (camera.origin.x, camera.origin.y)
  radius = camera.scale * (1.5 + 0.2 * (seconds * 1.3).sin_full_range())
  glow = pen.create_radial_gradient(x, y, 0, x, y, radius)
  glow.add_color_stop(0.07, "rgb(255 244 220)")
  glow.add_color_stop(0.13, "rgb(255 226 170 / 0.4)")
  glow.add_color_stop(0.45, "rgb(255 226 170 / 0.1)")
  glow.add_color_stop(1, "rgb(255 226 170 / 0)")
  pen.global_alpha = 1
  pen.fill_style = glow
  pen.begin_path()
  pen.arc(x, y, radius, 0, tau)
  pen.fill()
}

// Draws one plan.
type Chalk { pen: CanvasRenderingContext2D, camera: Camera, brightness: F64, erased: F64 }

fn Chalk.draw(self, home: Home, marked: [Line]) {
  @pen.stroke_style = ink(home)
  @pen.fill_style = ink(home)
  lines = sketch.sketch(plan_of(home)) + marked
  if @erased == 0.0 {
    @stroke(lines)
  } else {
    grains = lines.flat_map(line => grains_of(line))
    @stroke(grains.filter(grain => @crumbled(grain.from) == 0.0))
    for grain in grains { @blow_away(grain.from) }
  }

  if @camera.has_room_for_names() { @name_rooms(home) }
}

fn Chalk.stroke(self, lines: [Line]) {
  fineness = (@camera.scale / 30.0).clamp(0.5, 1.0)
  for weight in Weight.all {
    @pen.begin_path()
    for line in lines {
      if line.weight != weight { continue }
      (from, to) = (@camera.pixel(line.from), @camera.pixel(line.to))
      @pen.move_to(from.x, from.y)
      @pen.line_to(to.x, to.y)
    }

    // Six homes' furniture would be a thicket, so it only comes up as a plan brightens.
    shown = if weight == :furnishing { progress(@brightness, 0.3, 0.9) } else { @brightness }
    @pen.global_alpha = shown * weight.opacity
    @pen.line_width = weight.pixels * fineness
    @pen.stroke()

    // A wide, faint second stroke makes a bold line glow.
    if weight is not :wall | :touch { continue }
    @pen.global_alpha = shown * weight.opacity * 0.1
    @pen.line_width = weight.pixels * fineness * 3.5
    @pen.stroke()
  }
}

fn Chalk.name_rooms(self, home: Home) {
  shown = progress(@brightness, 0.68, 1.0) * (1.0 - progress(@erased, 0.0, 0.4))
  if shown == 0.0 { return }
  @pen.font = @camera.font()
  @pen.text_align = :center
  @pen.text_baseline = :middle
  @pen.global_alpha = shown
  for room in plan_of(home).rooms {
    at = @camera.pixel(room.area.rows(0.7, 1).center())
    @pen.fill_text(room.name, at.x, at.y)
  }
}

// How far a grain has got with blowing away. A plan crumbles from the bed outward.
fn Chalk.crumbled(self, grain: Point) -> F64 {
  start = 0.45 * progress(grain.distance_to(@camera.pose.pivot), 0.0, 9.0) + 0.12 * luck(grain)
  progress(@erased, start, start + 0.42)
}

fn Chalk.blow_away(self, grain: Point) {
  gone = @crumbled(grain)
  if gone == 0.0 or gone == 1.0 { return }
  drift = Point(0.5 * luck(grain), 0).turned(tau * scatter(luck(grain))) + Point(0.35, -0.7)
  at = @camera.pixel(grain) + drift * (gone * @camera.scale)
  @pen.global_alpha = min(1.0, @brightness * 1.5) * (1.0 - gone)
  @pen.fill_rect(at.x - 0.9, at.y - 0.9, 1.8, 1.8)
}

fn luck(grain: Point) -> F64 { scatter(grain.x * 3.7 + grain.y * 11.3) }

fn grains_of(line: Line) -> List<Line> {
  count = (line.from.distance_to(line.to) * grains_per_meter).to_int_clamped(1)
  sketch.joined(
    List.filled_by(count + 1, index => line.from.toward(line.to, F64(index) / F64(count))),
    line.weight,
  )
}
