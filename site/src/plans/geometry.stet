// Lengths are in meters. x runs east, y runs south and z runs up.
pub data Point { x: F64, y: F64, z: F64 }
pub Point is vector

pub fn Point.new(x: F64, y: F64, z: F64 = 0.0) -> Point { Point { x, y, z } }

pub fn Point.at_height(self, z: F64) -> Point { Point { ..self, z } }

// The distance as a plan would show it, which leaves out any climb.
pub fn Point.distance_to(self, other: Point) -> F64 { (other.x - @x).hypot(other.y - @y) }

pub fn Point.toward(self, other: Point, part: F64) -> Point { self + (other - self) * part }

// Turns clockwise round the origin, by an angle in radians.
pub fn Point.turned(self, angle: F64) -> Point {
  (sine, cosine) = (angle.sin(), angle.cos())
  Point { x: @x * cosine - @y * sine, y: @x * sine + @y * cosine, z: @z }
}

pub data Area { west: F64, north: F64, east: F64, south: F64 }

pub fn Area.new(west: F64, north: F64, width: F64, depth: F64) -> Area {
  Area { west, north, east: west + width, south: north + depth }
}

// The smallest area that has all the points in it.
pub fn Area.around(points: [Point]) -> Area {
  var area = Area(points[0].x, points[0].y, 0, 0)
  for point in points {
    area.west = min(area.west, point.x)
    area.north = min(area.north, point.y)
    area.east = max(area.east, point.x)
    area.south = max(area.south, point.y)
  }

  area
}

pub fn Area.width(self) -> F64 { @east - @west }
pub fn Area.depth(self) -> F64 { @south - @north }
pub fn Area.center(self) -> Point { Point((@west + @east) / 2.0, (@north + @south) / 2.0) }

// The corners go clockwise from the northwest.
pub fn Area.corners(self, z: F64 = 0.0) -> List<Point> {
  [
    Point(@west, @north, z: z),
    Point(@east, @north, z: z),
    Point(@east, @south, z: z),
    Point(@west, @south, z: z),
  ]
}

pub fn Area.grown(self, by: F64) -> Area {
  Area { west: @west - by, north: @north - by, east: @east + by, south: @south + by }
}

pub fn Area.has(self, point: Point) -> Bool {
  @west <= point.x <= @east and @north <= point.y <= @south
}

pub fn Area.overlaps(self, other: Area) -> Bool {
  @west < other.east and other.west < @east and @north < other.south and other.north < @south
}

pub fn Area.runs_east(self) -> Bool { @width() > @depth() }

// A part of the area's longer side, which is measured from 0 at its north or west end to 1.
pub fn Area.along(self, from: F64, to: F64) -> Area {
  if @runs_east() { @columns(from, to) } else { @rows(from, to) }
}

// A part of the area's shorter side, which is measured in the same way.
pub fn Area.across(self, from: F64, to: F64) -> Area {
  if @runs_east() { @rows(from, to) } else { @columns(from, to) }
}

pub fn Area.columns(self, from: F64, to: F64) -> Area {
  Area { ..self, west: @west + @width() * from, east: @west + @width() * to }
}

pub fn Area.rows(self, from: F64, to: F64) -> Area {
  Area { ..self, north: @north + @depth() * from, south: @north + @depth() * to }
}

expect Area(1, 1, 4, 2).along(0.5, 1) == Area(3, 1, 2, 2)
expect Area(1, 1, 2, 4).across(0.5, 1) == Area(2, 1, 1, 4)
expect Area.around([Point(3, -1), Point(1, 2)]) == Area(1, -1, 2, 3)
