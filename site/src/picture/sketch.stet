// Turns a plan into the lines of an architect's drawing.
import math { tau }
import ../plans/geometry { Area, Point }
import ../plans/plan { Piece, Plan, door_width, window_width }

pub table Weight | pixels: F64 | opacity: F64 {
  wall           | 2.2         | 1.0
  fitting        | 1.1         | 0.7
  furnishing     | 1.0         | 0.45
  touch          | 2.6         | 1.0
  trace          | 1.0         | 0.4
}

pub data Line { from: Point, to: Point, weight: Weight }

pub fn sketch(home: Plan) -> List<Line> {
  var lines = bed(home.bed, :fitting)
  for room in home.rooms {
    weight: Weight = if room.surface.is_indoors { :wall } else { :fitting }
    for wall in home.walls(room) { lines.push(diagonal(wall, weight)) }
  }

  lines += outline(home.stairs, :fitting)
  for tread in home.treads()[1..] { lines.push(diagonal(riser(tread, home.stairs), :fitting)) }
  for door in home.doors { lines += door_swing(door, home.runs_east_at(door)) }
  for window in home.windows { lines += window_frame(window, home.runs_east_at(window)) }
  for piece in home.pieces { lines += furnishing(piece) }

  lines
}

pub fn joined(points: [Point], weight: Weight) -> List<Line> {
  List.filled_by(points.size - 1, index => Line {
    from: points[index],
    to: points[index + 1],
    weight,
  })
}

pub fn outline(area: Area, weight: Weight) -> List<Line> {
  corners = area.corners()
  joined(corners + [corners[0]], weight)
}

// For an area with no thickness, this is the area itself.
pub fn diagonal(area: Area, weight: Weight) -> Line {
  Line { from: Point(area.west, area.north), to: Point(area.east, area.south), weight }
}

// An arc is measured in whole turns, clockwise from the east.
pub fn arc(center: Point, radius: F64, weight: Weight, turns: F64 = 1.0) -> List<Line> {
  pieces = (turns * (12.0 + radius * 24.0)).to_int_clamped(4, 64)
  angle = turns * tau / F64(pieces)
  joined(
    List.filled_by(pieces + 1, index => center + Point(radius, 0).turned(angle * F64(index))),
    weight,
  )
}

fn riser(tread: Area, stairs: Area) -> Area {
  if stairs.runs_east() { tread.columns(0, 0) } else { tread.rows(0, 0) }
}

fn door_swing(door: Point, runs_east: Bool) -> List<Line> {
  (east, south) = (Point(door_width, 0), Point(0, door_width))
  (shut, open) = if runs_east { (east, south) } else { (south, east) }
  hinge = door - shut * 0.5
  joined([hinge, hinge + open], :fitting) + arc(hinge, door_width, :furnishing, turns: 0.25)
}

fn window_frame(window: Point, runs_east: Bool) -> List<Line> {
  half = if runs_east { Point(window_width / 2.0, 0.1) } else { Point(0.1, window_width / 2.0) }
  outline(Area.around([window - half, window + half]), :fitting)
}

fn bed(area: Area, weight: Weight) -> List<Line> {
  outline(area, weight) + outline(area.along(0, 0.24).grown(-0.1), :furnishing)
}

fn furnishing(piece: Piece) -> List<Line> {
  area = piece.area
  match piece.kind {
    :bed => bed(area, :furnishing)
    :tub | :plant | :tree | :pond | :lamppost => arc(area.center(), area.depth() / 2.0, :furnishing)
    else => outline(area, :furnishing)
  }
}
