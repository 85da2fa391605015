// In the morning the plan stands up as a model, which is seen from above its southeast corner.
import ../plans/geometry { Area }
import ../plans/plan { Surface }
import ./walk { Actor }

// A color is written as its usual six hex digits, as in 0xffcc00.
pub type Color = Int where 0 <= it <= 0xffffff

pub type Shape =
  | block
  | drum
  | ball
  | prow
  | floor(surface: Surface, sides: Color)
  | water
  | patchwork
  | window
  | porthole
  | shadow
  | sunlight
  | actor(Actor)

// Whatever its shape, a solid is ordered as the box that it fits in.
pub data Solid { shape: Shape, area: Area, bottom: F64, top: F64, color: Color }

pub fn Solid.new(area: Area, bottom: F64, top: F64, color: Color, shape: Shape = :block) -> Solid {
  Solid { shape, area, bottom, top, color }
}

pub fn Solid.raised(self, by: F64) -> Solid {
  Solid { ..self, bottom: @bottom + by, top: @top + by }
}

// In the picture, a meter toward the eye is this long, and so is a meter of height.
pub const depth_scale = 0.58
pub const height_scale = 0.82

// Solids that are closer than this count as touching.
const hair = 0.001

// Puts solids in an order to paint them in, with each one after all those that it partly hides.
pub fn back_to_front(solids: [Solid]) -> List<Solid> {
  var ordered = List<Solid>(), is_seen = List.filled(solids.size, false)
  for index in 0..solids.size {
    if not is_seen[index] { place(solids, index, edit is_seen, edit ordered) }
  }

  ordered
}

fn place(solids: [Solid], index: Int, edit is_seen: List<Bool>, edit ordered: List<Solid>) {
  is_seen[index] = true
  for other, solid in solids {
    if not is_seen[other] and solid.is_behind(solids[index]) {
      place(solids, other, edit is_seen, edit ordered)
    }
  }

  ordered.push(solids[index])
}

pub fn Solid.is_behind(self, other: Solid) -> Bool {
  @ends_before(other)
    and not other.ends_before(self)
    and not @is_clear_of(other)
    and not other.is_clear_of(self)
}

fn Solid.ends_before(self, other: Solid) -> Bool {
  @area.east <= other.area.west + hair
    or @area.south <= other.area.north + hair
    or @top <= other.bottom + hair
}

// With the scales above, the eye looks down a cube's diagonal. So a box appears as a hexagon, whose
// sides are its limits in x - y, x - z and y - z.
fn Solid.is_clear_of(self, other: Solid) -> Bool {
  @area.east - @area.north <= other.area.west - other.area.south + hair
    or @area.east - @bottom <= other.area.west - other.top + hair
    or @area.south - @bottom <= other.area.north - other.top + hair
}

test "a long wall is painted before the table that's in front of it, and the table before its cup" {
  wall = Solid(Area(0, 0, 9, 0.1), 0, 2, 1)
  desk = Solid(Area(0, 0.1, 1, 1), 0, 0.7, 2)
  cup = Solid(Area(0.1, 0.2, 0.1, 0.1), 0.7, 0.8, 3)
  expect back_to_front([cup, desk, wall]) == [wall, desk, cup]
}
