// Paints each shape of solid.
import math { tau }
import ../model/solid { Color, Solid }
import ../plans/geometry { Area, Point }
import ../plans/plan { Surface }
import ./brush { Brush, lit }
import ./easing { mix, scatter }
import ./people

const south_light = -0.24
const east_light = -0.08
const paintwork: Color = 0xfffdf4
const patches: List<Color> = [0xc4553f, 0xf0d9a8, 0x5f86a8, 0xe3a94c, 0x7f9b6a, 0xf6efe0, 0x9a6486]

pub fn paint(brush: Brush, solid: Solid, seconds: F64) {
  match solid.shape {
    :block => block(brush, solid, solid.color)
    :drum => drum(brush, solid)
    :ball => ball(brush, solid)
    :prow => prow(brush, solid)
    :floor(surface, sides) => floor(brush, solid, surface, sides)
    :water => water(brush, solid, seconds)
    :patchwork => patchwork(brush, solid)
    :window => window(brush, solid)
    :porthole => porthole(brush, solid)
    :actor(actor) => people.paint(brush, solid, actor, seconds)
    :shadow => brush.wash(solid.area.corners(z: solid.top), lit(solid.color, opacity: 0.14))
    :sunlight => sunlight(brush, solid, seconds)
  }
}

fn block(brush: Brush, solid: Solid, sides: Color) {
  top = solid.area.corners(z: solid.top)
  brush.face(hanging(top[3], top[2], solid.bottom), lit(sides, light: south_light))
  brush.face(hanging(top[2], top[1], solid.bottom), lit(sides, light: east_light))
  brush.face(top, lit(solid.color, light: 0.14))
}

// The upright face below an edge.
fn hanging(from: Point, to: Point, bottom: F64) -> List<Point> {
  [from, to, to.at_height(bottom), from.at_height(bottom)]
}

// Points round a circle of radius 1. The first half of them are on the side that faces the eye.
const circle: List<Point> =
  List.filled_by(25, index => Point(1, 0).turned(tau * (F64(index) - 3.0) / 24.0))

fn drum(brush: Brush, solid: Solid) {
  area = solid.area
  rim = circle.map(
    at => area.center() + Point(at.x * area.width() / 2.0, at.y * area.depth() / 2.0, z: solid.top)
  )
  near = rim[..13]
  brush.face(
    near + near.reversed().map(at => at.at_height(solid.bottom)),
    lit(solid.color, light: -0.16),
  )
  brush.face(rim, lit(solid.color, light: 0.16))
}

fn ball(brush: Brush, solid: Solid) {
  center = solid.area.center().at_height(mix(solid.bottom, solid.top, 0.5))
  radius = solid.area.width() / 2.0
  brush.ball(center, radius, lit(solid.color, light: -0.1))
  brush.ball(
    center + Point(0.08, -0.08, z: 0.16) * radius,
    radius * 0.8,
    lit(solid.color, light: 0.1),
  )
}

fn prow(brush: Brush, solid: Solid) {
  corners = solid.area.corners(z: solid.top)
  shoulders = solid.area.columns(0, 0.55).rows(0.15, 0.85).corners(z: solid.top)
  edge = [corners[0], shoulders[1], corners[1].toward(corners[2], 0.5), shoulders[2], corners[3]]
  for index in 1..4 {
    brush.face(
      hanging(edge[index], edge[index + 1], solid.bottom),
      lit(solid.color, light: -0.06 * F64(index)),
    )
  }

  brush.face(edge, lit(0xc4452f))
  brush.line(edge, 0.07, lit(0xf0d9a8))
}

fn floor(brush: Brush, solid: Solid, surface: Surface, sides: Color) {
  block(brush, solid, sides)
  courses(brush, solid, sides)
  (width, depth) = match surface {
    :boards | :decking => (99.0, 0.24)
    :lino | :tiles => (0.5, 0.5)
    :paving => (0.9, 0.7)
    :grass => (0.55, 99.0)
  }

  shade = lit(solid.color, light: -0.03)
  for (cell, is_dark) in checkers(solid.area, width, depth) {
    if is_dark { brush.wash(cell.corners(z: solid.top), shade) }
  }
}

// The lines of brick or weatherboard under an upstairs floor.
fn courses(brush: Brush, solid: Solid, color: Color) {
  for course in 1..((solid.top - solid.bottom) / 0.21).to_int_clamped(1) {
    corners = solid.area.corners(z: solid.top - 0.21 * F64(course))
    brush.line(corners[1..], 0.018, lit(color, light: -0.6, opacity: 0.25))
  }
}

// Cuts an area into cells of about this size, and says which are a checkerboard's dark ones.
fn checkers(area: Area, width: F64, depth: F64) -> List<(Area, Bool)> {
  columns = (area.width() / width).round().to_int_clamped(1)
  rows = (area.depth() / depth).round().to_int_clamped(1)
  List.filled_by(columns * rows, index => {
    (column, row) = (index % columns, index / columns)
    strip = area.columns(F64(column) / F64(columns), F64(column + 1) / F64(columns))
    (strip.rows(F64(row) / F64(rows), F64(row + 1) / F64(rows)), (column + row) % 2 == 0)
  })
}

fn patchwork(brush: Brush, solid: Solid) {
  block(brush, solid, solid.color)
  for index, (cell, _) in checkers(solid.area, 0.29, 0.29) {
    brush.wash(cell.corners(z: solid.top), lit(patches[index % patches.size]))
  }
}

fn water(brush: Brush, solid: Solid, seconds: F64) {
  block(brush, solid, solid.color)
  open = solid.area.grown(-0.45)
  half = if open.runs_east() { Point(0.35, 0) } else { Point(0, 0.35) }
  for index in 0..36 {
    seed = F64(index)
    at = Point(
      mix(open.west, open.east, scatter(seed)),
      mix(open.north, open.south, scatter(seed + 0.5)),
      z: solid.top,
    )
    swell = 0.5 + 0.5 * (seconds * 0.9 + seed).sin_full_range()
    brush.line([at - half * swell, at + half * swell], 0.04, lit(paintwork, opacity: 0.7 * swell))
  }
}

fn window(brush: Brush, solid: Solid) {
  top = solid.area.corners(z: solid.top)
  pane = hanging(top[0], top[2], solid.bottom)
  brush.face(pane, lit(solid.color))
  brush.line(pane + [pane[0]], 0.07, lit(paintwork))
  brush.line([pane[0].toward(pane[1], 0.5), pane[3].toward(pane[2], 0.5)], 0.035, lit(paintwork))
  brush.line([pane[0].toward(pane[3], 0.5), pane[1].toward(pane[2], 0.5)], 0.035, lit(paintwork))
}

fn porthole(brush: Brush, solid: Solid) {
  center = solid.area.center().at_height(solid.top - 0.3)
  rim = circle.map(at => center + Point(at.x, 0, z: at.y) * 0.28)
  brush.face(rim, lit(solid.color, light: 0.3))
  brush.line(rim, 0.07, lit(0xd9a441))
}

fn sunlight(brush: Brush, solid: Solid, seconds: F64) {
  glow = lit(solid.color, opacity: 0.55 + 0.12 * (seconds * 0.5).sin_full_range())
  for (pane, _) in checkers(solid.area, solid.area.width() / 2.0, solid.area.depth() / 2.0) {
    brush.wash(pane.grown(-0.03).corners(z: solid.top), glow)
  }
}
