// Builds the model of a home from its plan.
import ../homes { Home }
import ../plans/geometry { Area, Point }
import ../plans/plan { Piece, Plan, Room, step_height, window_width }
import ../plans/survey { plan_of }
import ./decor { Decor, decor_of, ground_level, surroundings }
import ./furniture
import ./solid { Color, Solid }

pub const wall_height = 1.9
const cut_wall_height = 0.26
const wall_thickness = 0.08

pub fn build(home: Home) -> List<Solid> {
  (drawn, colors) = (plan_of(home), decor_of(home))
  var solids = surroundings(home)
  for room in drawn.rooms {
    solids.push(floor(room, ground_level(home), colors))
    if room.surface.is_indoors {
      solids += drawn.walls(room).map(line => wall(line, room, colors.walls))
    }
  }

  solids += staircase(drawn)
  for at in drawn.windows { solids += window(home, at) }
  for piece in drawn.pieces {
    solids += standing(drawn, piece, furniture.furnish(piece, colors.accent))
  }

  solids + standing(drawn, Piece { kind: :bed, area: drawn.bed }, own_bed(home))
}

// The covers are the ones that the hand found in the dark.
fn own_bed(home: Home) -> List<Solid> {
  area = plan_of(home).bed
  if home.answer(:sense(:covers)) == :quilt {
    furniture.bed(area, :patchwork, 0xc4553f)
  } else {
    furniture.bed(area, :block, 0x5c6058)
  }
}

// Puts a piece's parts on its floor, with a shadow on the side away from the sun.
fn standing(drawn: Plan, piece: Piece, take parts: List<Solid>) -> List<Solid> {
  if piece.kind is not :rug | :pond | :tree | :plant | :tub | :lamppost {
    parts.push(
      Solid(Area { ..piece.area, south: piece.area.south + 0.14 }, 0, 0, 0x33284a, shape: :shadow)
    )
  }

  parts.map(part => part.raised(drawn.height_at(piece.area.center())))
}

fn floor(room: Room, ground: F64, colors: Decor) -> Solid {
  color: Color = match room.surface {
    :lino => 0x8fa38a
    :boards => 0xd6ab74
    :tiles => colors.tiles
    :paving => 0xc4bdb2
    :decking => 0xb08f6a
    :grass => 0xa6c777
  }

  Solid(room.area, ground, room.height(), color, shape: :floor(room.surface, colors.outside))
}

// Only the two far sides of the house keep their height. The other walls are cut down, to let us
// see in.
fn wall(line: Area, room: Room, color: Color) -> Solid {
  inside = room.area.grown(-wall_thickness)
  is_far = line.south == 0.0 or line.east == 0.0
  var area = line
  if line.runs_east() {
    area.north = min(line.north, inside.south)
    area.south = max(line.south, inside.north)

    // No two walls may share a corner, or there would be no right order to paint them in.
    area.west = max(line.west, wall_thickness)
  } else {
    area.west = min(line.west, inside.east)
    area.east = max(line.east, inside.west)
    if not is_far {
      area.north = max(line.north, inside.north)
      area.south = min(line.south, inside.south)
    }
  }

  Solid(area, 0, if is_far { wall_height } else { cut_wall_height }, color).raised(room.height())
}

fn staircase(drawn: Plan) -> List<Solid> {
  treads = drawn.treads()
  List.filled_by(
    treads.size,
    index => Solid(treads[index], 0, F64(treads.size - index) * step_height, 0xc4955f),
  )
}

// A square window that faces the sun also throws a patch of it on the floor.
fn window(home: Home, at: Point) -> List<Solid> {
  faces_sun = plan_of(home).runs_east_at(at)
  half = window_width / 2.0
  pane = if faces_sun {
    Area(at.x - half, wall_thickness, window_width, 0)
  } else {
    Area(wall_thickness, at.y - half, 0, window_width)
  }

  var solids: List<Solid> = [
    Solid(
      pane,
      0.85,
      1.7,
      decor_of(home).sky,
      shape: if home == :boat { :porthole } else { :window },
    ),
  ]
  if faces_sun and home != :boat {
    solids.push(Solid(Area(pane.west, 0.7, window_width, 1.2), 0, 0, 0xfff3c4, shape: :sunlight))
  }

  solids.map(part => part.raised(plan_of(home).height_at(at)))
}

test "in every model, nothing is painted over what's in front of it" {
  ordered = solid.back_to_front(build(each(Home.all)))
  for index, later in ordered {
    expect not ordered[..index].any(earlier => later.is_behind(earlier))
  }
}
