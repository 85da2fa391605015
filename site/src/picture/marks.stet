// The mark that a reach leaves on a plan. One reach happens in every home at once, so each plan
// gets its own. The lines come in the order that they're drawn.
import math { pi }
import ../homes { Home, Reach }
import ../plans/geometry { Area, Point }
import ../plans/plan { Plan, pace_length }
import ../plans/survey { plan_of }
import ./sketch { Line, arc, diagonal, joined, outline }

pub fn mark(home: Home, reach: Reach) -> List<Line> {
  drawn = plan_of(home)
  match home.answer(reach) {
    :thirteen_stairs | :four_stairs => drawn.treads().map(tread => footfall(tread))
    :three_paces | :five_paces => footprints(drawn).flat_map(foot => arc(foot, 0.07, :touch))
    :pull_cord => hand_to_light(drawn) + arc(drawn.light, 0.12, :touch)
    :matchbox | :wall_switch =>
      hand_to_light(drawn) + outline(Area.around([drawn.light]).grown(0.1), :touch)
    :quilt =>
      stripes(covers(drawn), 0.3, runs_east: true) + stripes(covers(drawn), 0.3, runs_east: false)
    :overcoat => buttons(covers(drawn))
    :someone_warm => arc(drawn.bed.across(0, 0.5).along(0, 0.6).center(), 0.2, :touch)
    :edge_of_bed => outline(drawn.bed, :touch)
    :lino => stripes(drawn.rooms[0].area, 0.6, runs_east: true)
      + stripes(drawn.rooms[0].area, 0.6, runs_east: false)
    :boards => stripes(drawn.rooms[0].area, 0.3, runs_east: true)
    :trains | :water => ripples(drawn.sound, 0.3)
    :bread | :tar =>
      [-0.2, 0.0, 0.2].flat_map(offset => wisp(drawn.smell + Point(0, offset), drawn.sleeper()))
    :voice(_) | :silence(_) => ripples(drawn.sleeper(), 0.9)
    :found(_) => outline(pillow(drawn), :touch) + glint(pillow(drawn).center())
    :missing(_) => outline(pillow(drawn), :touch)
  }
}

fn footfall(tread: Area) -> Line { diagonal(tread.across(0.5, 0.5).along(0.25, 0.75), :touch) }

// One footprint for each pace from the bedside to the door, left and right by turns.
fn footprints(drawn: Plan) -> List<Point> {
  paces = (drawn.bedside.distance_to(drawn.doors[0]) / pace_length).round()
  stride = (drawn.doors[0] - drawn.bedside) * (1.0 / paces)
  List.filled_by(paces.to_int_clamped(0), index => {
    side = if index % 2 == 0 { 0.18 } else { -0.18 }
    drawn.bedside + stride * F64(index + 1) + stride.turned(pi / 2.0) * side
  })
}

fn hand_to_light(drawn: Plan) -> List<Line> {
  List.filled_by(6, index => {
    dot = drawn.sleeper().toward(drawn.light, F64(index) / 6.5)
    Line { from: dot, to: dot.toward(drawn.light, 0.02), weight: :touch }
  })
}

fn covers(drawn: Plan) -> Area { drawn.bed.along(0.4, 1) }

fn pillow(drawn: Plan) -> Area { drawn.bed.along(0, 0.24).grown(-0.1) }

// The rays start outside the sleeper's own glow, which would hide anything on the pillow itself.
fn glint(center: Point) -> List<Line> {
  List.filled_by(8, index => {
    ray = Point(1, 0).turned(F64(index) * pi / 4.0)
    Line { from: center + ray * 0.75, to: center + ray * 1.05, weight: :touch }
  })
}

fn buttons(coat: Area) -> List<Line> {
  [0.2, 0.5, 0.8].flat_map(part => arc(coat.along(part, part).center(), 0.05, :touch))
}

fn stripes(area: Area, gap: F64, runs_east: Bool = true) -> List<Line> {
  count = ((if runs_east { area.depth() } else { area.width() }) / gap).round().to_int_clamped(1)
  List.filled_by(count + 1, index => {
    part = F64(index) / F64(count)
    diagonal(if runs_east { area.rows(part, part) } else { area.columns(part, part) }, :trace)
  })
}

fn ripples(center: Point, gap: F64) -> List<Line> {
  [1.0, 2.0, 3.0].flat_map(ring => arc(center, ring * gap, :trace))
}

fn wisp(from: Point, to: Point) -> List<Line> {
  sideways = (to - from).turned(pi / 2.0) * 0.05
  points = List.filled_by(31, index => {
    part = F64(index) / 30.0
    from.toward(to, part) + sideways * (part * 4.0 * pi).sin()
  })

  joined(points, :trace)
}

test "the marks count out as many stairs and paces as the prose does" {
  expect Home.all.map(home => mark(home, :sense(:stairs)).size) == [13, 13, 4, 13, 13, 4]
  expect Home.all.map(home => footprints(plan_of(home)).size) == [3, 5, 3, 3, 5, 3]
}

test "the pillow is outlined on every plan, and glints on those that have the keepsake" {
  expect Home.all.map(home => mark(home, :pillow(:penny)).size) == [12, 4, 4, 4, 4, 12]
}
