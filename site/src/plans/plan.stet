// A floor plan as it's remembered: unfolded, so that upstairs and downstairs lie side by side.
import ./geometry { Area, Point }

pub const step_height = 0.15
pub const pace_length = 0.6
pub const door_width = 0.8
pub const window_width = 0.9

pub table Surface | is_indoors: Bool {
  lino            | true
  boards          | true
  tiles           | true
  paving          | false
  decking         | false
  grass           | false
}

// A room's level is the number of steps that it lies above the ground.
pub data Room { name: Text, area: Area, level: Int, surface: Surface }

pub fn Room.new(name: Str, area: Area, level: Int, surface: Surface) -> Room {
  Room { name, area, level, surface }
}

pub fn Room.height(self) -> F64 { F64(@level) * step_height }

pub type Furniture =
  | bed
  | wardrobe
  | drawers
  | table
  | chair
  | armchair
  | stove
  | counter
  | shelves
  | rug
  | tub
  | tank
  | plant
  | tree
  | pond
  | washing
  | lamppost

pub data Piece { kind: Furniture, area: Area }

pub fn Piece.new(kind: Furniture, west: F64, north: F64, width: F64, depth: F64) -> Piece {
  Piece { kind, area: Area(west, north, width, depth) }
}

pub data Plan {
  // The bedroom comes first, and so does its door.
  rooms: List<Room>,
  doors: List<Point>,
  windows: List<Point>,
  // Stairs go down to the south or the east.
  stairs: Area,
  // A bed has its head to the north or the west.
  bed: Area,
  bedside: Point,
  // These are where the hand, the ear and the nose find their answers.
  light: Point,
  sound: Point,
  smell: Point,
  pieces: List<Piece>,
  // How many degrees the plan is turned round the sleeper, in the dark.
  bearing: F64,
}

pub fn Plan.is_bed_shared(self) -> Bool { min(@bed.width(), @bed.depth()) > 1.1 }

// Where the sleeper lies. It's the one point that all the plans have in common.
pub fn Plan.sleeper(self) -> Point {
  side = if @is_bed_shared() { @bed.across(0.5, 1) } else { @bed }
  side.along(0, 0.6).center()
}

// The height of the floor, or of the stair, at this point.
pub fn Plan.height_at(self, point: Point) -> F64 {
  treads = @treads()
  if treads.find_where(tread => tread.has(point)) is some(index) {
    return F64(treads.size - index) * step_height
  }

  @rooms.first_where(room => room.area.has(point))?.height() else 0.0
}

// The treads go from the top of the stairs to the bottom, with one for each level.
pub fn Plan.treads(self) -> List<Area> {
  count = @rooms.map(room => room.level).max() else 0
  List.filled_by(
    count,
    index => @stairs.along(F64(index) / F64(count), F64(index + 1) / F64(count)),
  )
}

// The stretches of wall round a room, between its doors. Each is an area with no thickness.
pub fn Plan.walls(self, room: Room) -> List<Area> {
  area = room.area
  var walls: List<Area> = [area.rows(0, 0), area.columns(0, 0), area.rows(1, 1), area.columns(1, 1)]
  for door in @doors { walls = walls.flat_map(wall => opened(wall, door)) }

  walls
}

fn opened(wall: Area, door: Point) -> List<Area> {
  if not wall.grown(0.01).has(door) { return [wall] }
  half = door_width / 2.0
  if wall.runs_east() {
    [Area { ..wall, east: door.x - half }, Area { ..wall, west: door.x + half }]
  } else {
    [Area { ..wall, south: door.y - half }, Area { ..wall, north: door.y + half }]
  }
}

// Whether the wall that has this door or window runs from west to east.
pub fn Plan.runs_east_at(self, opening: Point) -> Bool {
  @rooms.any(room => [0.0, 1.0].any(edge => room.area.rows(edge, edge).grown(0.01).has(opening)))
}
