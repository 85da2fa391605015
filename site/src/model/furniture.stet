// Builds each piece of furniture from a few solids, standing on a floor at height 0.
import ../plans/geometry { Area, Point }
import ../plans/plan { Piece }
import ./solid { Color, Shape, Solid }

const wood: Color = 0x9c6b43
const linen: Color = 0xfffcf2
const iron: Color = 0x45424a
const leaves: Color = 0x6d9e55
const pond_blue: Color = 0x79b9cf
const crust: Color = 0xd8963f
const spines: List<Color> = [0xb5483a, 0x4f7a9c, 0xe3b94f, 0x5f8a5c, 0xf0e4c8]

pub fn furnish(piece: Piece, accent: Color) -> List<Solid> {
  area = piece.area
  match piece.kind {
    :bed => bed(area, :block, accent)
    :wardrobe => [Solid(area, 0, 1.6, wood), Solid(area.grown(0.02), 1.6, 1.68, 0x80553a)]
    :drawers => drawers(area, accent)
    :table => laid_table(area, accent)
    :chair =>
      legs(area, 0.4) + [Solid(area, 0.4, 0.45, accent), Solid(area.rows(0, 0.12), 0.45, 0.9, wood)]
    :armchair => armchair(area, accent)
    :stove => stove(area, accent)
    :counter => counter(area, accent)
    :shelves => shelves(area)
    :rug => [
      Solid(area, 0, 0, accent),
      Solid(area.grown(-0.1), 0, 0, 0xf0d9a8),
      Solid(area.grown(-0.18), 0, 0, accent),
    ]
    :tub => [
      Solid(area, 0, 0.5, 0x8d949c, shape: :drum),
      Solid(area.grown(-0.06), 0.5, 0.5, pond_blue, shape: :drum),
    ]
    :tank => [Solid(area, 0, 0.55, wood), Solid(area, 0.55, 0.95, pond_blue)]
    :plant => [
      Solid(area.grown(-0.07), 0, 0.28, 0xc4694a, shape: :drum),
      Solid(area, 0.28, 0.7, leaves, shape: :ball),
    ]
    :tree => tree(area)
    :pond => [
      Solid(area, 0, 0.06, 0xbdb6a8, shape: :drum),
      Solid(area.grown(-0.14), 0.06, 0.06, pond_blue, shape: :drum),
    ]
    :washing => washing(area)
    :lamppost => [
      Solid(area.grown(-0.11), 0, 2.3, iron),
      Solid(area.grown(-0.03), 2.3, 2.6, 0xffe9a8),
      Solid(area, 2.6, 2.66, iron),
    ]
  }
}

pub fn bed(area: Area, covers: Shape, color: Color) -> List<Solid> {
  head = area.along(0.04, 0.26)
  pillows: List<Area> = if max(head.width(), head.depth()) > 1.1 {
    [head.along(0, 0.5), head.along(0.5, 1)]
  } else {
    [head]
  }

  [
    Solid(area.along(0, 0.04), 0, 0.85, wood),
    Solid(area.along(0.04, 1), 0, 0.25, wood),
    Solid(area.along(0.04, 0.34), 0.25, 0.42, 0xf0e9dc),
    Solid(area.along(0.34, 1), 0.25, 0.48, color, shape: covers),
  ] + pillows.map(pillow => Solid(pillow.grown(-0.06), 0.42, 0.52, linen))
}

fn spot(center: Point, radius: F64) -> Area { Area.around([center]).grown(radius) }

fn legs(area: Area, height: F64) -> List<Solid> {
  area.grown(-0.06).corners().map(corner => Solid(spot(corner, 0.03), 0, height, wood))
}

fn drawers(area: Area, accent: Color) -> List<Solid> {
  List.filled_by(3, index => Solid(area, 0.0, 0.22, wood).raised(0.25 * F64(index)))
    + [Solid(spot(area.center(), 0.08), 0.72, 0.95, accent, shape: :drum)]
}

fn laid_table(area: Area, accent: Color) -> List<Solid> {
  legs(area, 0.66) + [
    Solid(area, 0.66, 0.73, linen),
    Solid(spot(area.center(), 0.13), 0.73, 0.86, crust, shape: :drum),
    Solid(spot(area.along(0, 0.35).center(), 0.055), 0.73, 0.84, accent, shape: :drum),
    Solid(spot(area.along(0.65, 1).center(), 0.11), 0.73, 0.745, pond_blue, shape: :drum),
  ]
}

fn armchair(area: Area, accent: Color) -> List<Solid> {
  seat = area.rows(0.25, 1)
  [
    Solid(area.rows(0, 0.25), 0, 0.9, accent),
    Solid(seat.columns(0, 0.2), 0, 0.56, accent),
    Solid(seat.columns(0.2, 0.8), 0, 0.38, 0xf0d9a8),
    Solid(seat.columns(0.8, 1), 0, 0.56, accent),
  ]
}

fn stove(area: Area, accent: Color) -> List<Solid> {
  [
    Solid(area, 0, 0.85, iron),
    Solid(area.across(1, 1).along(0.25, 0.75), 0.25, 0.55, 0xffa83d),
    Solid(spot(area.along(0, 0.6).center(), 0.12), 0.85, 1.05, accent, shape: :drum),
    Solid(spot(area.across(0, 0.4).along(0.7, 1).center(), 0.07), 0.85, 1.85, iron, shape: :drum),
  ]
}

fn counter(area: Area, accent: Color) -> List<Solid> {
  loaves = [0.65, 0.85].map(
    part => Solid(spot(area.along(part, part).center(), 0.11), 0.85, 0.98, crust, shape: :drum)
  )
  [Solid(area.grown(-0.03), 0, 0.79, accent), Solid(area, 0.79, 0.85, linen)] + loaves
}

fn shelves(area: Area) -> List<Solid> {
  front = area.across(1, 1).along(0.08, 0.92)
  books = List.filled_by(18, index => {
    (place, shelf) = (F64(index % 6), F64(index / 6))
    height = 0.22 + 0.025 * F64(index * 7 % 4)
    Solid(
      front.along(place / 6.0, (place + 0.85) / 6.0),
      0,
      height,
      spines[index * 2 % spines.size],
    ).raised(0.1 + 0.4 * shelf)
  })

  [Solid(area, 0, 1.3, wood)] + books
}

fn tree(area: Area) -> List<Solid> {
  [
    Solid(spot(area.center(), 0.09), 0, 1.3, wood, shape: :drum),
    Solid(area, 1.3, 2.4, leaves, shape: :ball),
    Solid(area.grown(-0.22), 2.4, 2.7, 0x86b262, shape: :ball),
  ]
}

fn washing(area: Area) -> List<Solid> {
  [
    Solid(area.along(0, 0.03), 0, 1.6, wood),
    Solid(area.along(0.03, 0.97).rows(0.5, 0.5), 1.53, 1.55, iron),
    Solid(area.along(0.1, 0.47).rows(0.5, 1), 0.55, 1.53, 0xffffff),
    Solid(area.along(0.53, 0.9).rows(0.5, 1), 0.7, 1.53, 0xeaf4ff),
    Solid(area.along(0.97, 1), 0, 1.6, wood),
  ]
}
