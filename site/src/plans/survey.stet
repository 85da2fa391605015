// The measurements of the six homes.
import ../homes { Home }
import ./geometry { Area, Point }
import ./plan { Piece, Plan, Room }

pub fn plan_of(home: Home) -> read Plan {
  match home {
    :terrace => terrace
    :bakery => bakery
    :boat => boat
    :avenue => avenue
    :cottage => cottage
    :annex => annex
  }
}

const terrace = Plan {
  rooms: [
    Room("back bedroom", Area(0, 0, 3.2, 3), 13, :lino),
    Room("", Area(3.2, 0, 1, 3), 13, :boards),
    Room("kitchen", Area(4.2, 0, 3.8, 4.6), 0, :tiles),
    Room("yard", Area(0, 3, 4.2, 3), 0, :paving),
  ],
  doors: [Point(3.2, 2.45), Point(4.2, 0.5), Point(4.2, 3.9)],
  windows: [Point(2.4, 0), Point(7.3, 0)],
  stairs: Area(4.2, 0.1, 2.6, 0.8),
  bed: Area(0.2, 0.1, 1.4, 2),
  bedside: Point(1.9, 1.2),
  light: Point(1.8, 0.3),
  sound: Point(-1.2, 4.5),
  smell: Point(4.8, 2),
  pieces: [
    Piece(:drawers, 0.1, 2.25, 0.5, 0.65),
    Piece(:stove, 4.3, 1.4, 0.6, 1.3),
    Piece(:rug, 5, 1.4, 0.8, 1.3),
    Piece(:table, 6.1, 2.1, 0.9, 1.3),
    Piece(:chair, 6.35, 1.6, 0.4, 0.4),
    Piece(:tub, 4.5, 5.1, 0.8, 0.8),
    Piece(:washing, 0.3, 4.4, 2.7, 0.08),
  ],
  bearing: -4,
}

const bakery = Plan {
  rooms: [
    Room("attic", Area(0, 0, 5.2, 3.2), 13, :boards),
    Room("", Area(0, 3.2, 5.2, 0.9), 13, :boards),
    Room("bakehouse", Area(0, 4.1, 5.2, 3.6), 0, :tiles),
    Room("street", Area(5.2, 2, 2, 5.7), 0, :paving),
  ],
  doors: [Point(1.5, 3.2), Point(0.5, 4.1), Point(5.2, 7.1)],
  windows: [Point(3.3, 0), Point(2, 0), Point(0, 7.1)],
  stairs: Area(0.1, 4.1, 0.8, 2.6),
  bed: Area(4.25, 0.1, 0.8, 2),
  bedside: Point(3.9, 1.3),
  light: Point(4, 0.3),
  sound: Point(7, 0),
  smell: Point(2.6, 5),
  pieces: [
    Piece(:bed, 0.15, 0.1, 0.85, 2),
    Piece(:shelves, 0.1, 2.25, 0.3, 0.8),
    Piece(:table, 2.3, 0.15, 0.8, 0.55),
    Piece(:rug, 1.7, 1.2, 1.8, 1.2),
    Piece(:stove, 1.6, 4.2, 1.8, 0.7),
    Piece(:counter, 3.6, 4.2, 1.4, 0.55),
    Piece(:table, 2, 5.7, 1.9, 0.8),
    Piece(:tub, 5.4, 2.4, 0.6, 0.6),
    Piece(:lamppost, 6.7, 3, 0.3, 0.3),
  ],
  bearing: 5,
}

const boat = Plan {
  rooms: [
    Room("cabin", Area(5.4, 0, 3.4, 2.3), 0, :boards),
    Room("galley", Area(1.6, 0, 3.8, 2.3), 0, :boards),
    Room("stern", Area(0, 0, 1.6, 2.3), 4, :decking),
    Room("bow", Area(8.8, 0, 1.5, 2.3), 0, :decking),
  ],
  doors: [Point(5.4, 1.8), Point(1.6, 1.8), Point(8.8, 1.8)],
  windows: [Point(3.2, 0), Point(4.6, 0), Point(7.6, 0)],
  stairs: Area(1.6, 1.4, 1, 0.8),
  bed: Area(6.6, 0.1, 2, 1.25),
  bedside: Point(7.2, 1.8),
  light: Point(6.2, 0.5),
  sound: Point(7.4, -0.9),
  smell: Point(2.1, 0.5),
  pieces: [
    Piece(:shelves, 5.6, 0.1, 0.85, 0.3),
    Piece(:stove, 1.8, 0.1, 0.7, 0.55),
    Piece(:counter, 2.6, 0.1, 1.2, 0.55),
    Piece(:table, 4.2, 0.1, 0.9, 0.7),
    Piece(:rug, 3.1, 1.1, 1.7, 0.9),
    Piece(:plant, 0.15, 0.15, 0.4, 0.4),
    Piece(:plant, 9, 0.1, 0.4, 0.4),
  ],
  bearing: 62,
}

const avenue = Plan {
  rooms: [
    Room("our room", Area(0, 0, 3.2, 3.2), 13, :boards),
    Room("Josie’s", Area(0, 3.2, 3.2, 2.4), 13, :boards),
    Room("", Area(3.2, 0, 1.1, 5.6), 13, :boards),
    Room("kitchen", Area(4.3, 0, 4, 4.2), 0, :tiles),
    Room("lawn", Area(4.3, 4.2, 4, 2.8), 0, :grass),
  ],
  doors: [Point(3.2, 2.6), Point(3.2, 4), Point(4.3, 0.5), Point(7.6, 4.2)],
  windows: [Point(1.3, 0), Point(0, 4.8), Point(7.6, 0)],
  stairs: Area(4.3, 0.1, 2.6, 0.8),
  bed: Area(0.1, 0.3, 2, 1.5),
  bedside: Point(1.5, 2.1),
  light: Point(0.1, 2.1),
  sound: Point(3.75, 5.3),
  smell: Point(4.8, 1.5),
  pieces: [
    Piece(:wardrobe, 2.25, 0.1, 0.85, 0.5),
    Piece(:drawers, 0.1, 2.35, 0.45, 0.7),
    Piece(:bed, 0.1, 3.35, 1.8, 0.85),
    Piece(:rug, 0.9, 4.4, 1.5, 0.9),
    Piece(:tank, 3.35, 5.1, 0.8, 0.4),
    Piece(:stove, 4.4, 1.2, 0.6, 0.7),
    Piece(:counter, 4.4, 1.95, 0.6, 2),
    Piece(:table, 6.1, 2.1, 0.9, 1.3),
    Piece(:chair, 6.35, 1.6, 0.4, 0.4),
    Piece(:tree, 0.4, 6, 1.2, 1.2),
    Piece(:plant, 4.5, 4.5, 0.45, 0.45),
  ],
  bearing: 176,
}

const cottage = Plan {
  rooms: [
    Room("bedroom", Area(0, 0, 4.2, 3.2), 13, :boards),
    Room("kitchen", Area(0, 3.2, 4.2, 2.8), 13, :boards),
    Room("porch", Area(4.2, 2.4, 1.4, 3.6), 13, :decking),
  ],
  doors: [Point(3.6, 3.2), Point(4.2, 4.9), Point(5.6, 4.9)],
  windows: [Point(2.7, 0), Point(0, 5.2)],
  stairs: Area(5.6, 4.5, 2.5, 0.8),
  bed: Area(0.2, 0.1, 1.5, 2),
  bedside: Point(2, 0.7),
  light: Point(1.9, 0.25),
  sound: Point(8.4, 2.2),
  smell: Point(0.5, 3.9),
  pieces: [
    Piece(:shelves, 3.3, 0.1, 0.8, 0.3),
    Piece(:rug, 2, 1.2, 1.3, 1),
    Piece(:drawers, 0.1, 2.3, 0.45, 0.75),
    Piece(:stove, 0.1, 3.5, 0.55, 0.8),
    Piece(:armchair, 1.1, 3.4, 0.8, 0.75),
    Piece(:table, 1.2, 5, 1.1, 0.8),
    Piece(:chair, 4.5, 2.6, 0.45, 0.45),
    Piece(:tub, 5, 0.8, 0.7, 0.7),
  ],
  bearing: -84,
}

const annex = Plan {
  rooms: [
    Room("your room", Area(1.4, 3.2, 3.4, 3.4), 0, :boards),
    Room("", Area(0, 3.2, 1.4, 3.4), 0, :boards),
    Room("Josie’s kitchen", Area(0, 0, 4.8, 3.2), 4, :tiles),
    Room("garden", Area(4.8, 0, 3.4, 6.6), 0, :grass),
  ],
  doors: [Point(1.4, 5.6), Point(0.7, 3.2), Point(4.8, 6)],
  windows: [Point(1.7, 0), Point(0, 1.9), Point(0, 5.3)],
  stairs: Area(0.3, 3.2, 0.8, 1.1),
  bed: Area(3.4, 3.35, 0.95, 2),
  bedside: Point(3, 4.8),
  light: Point(3.2, 3.5),
  sound: Point(6.7, 3.4),
  smell: Point(2.2, 0.5),
  pieces: [
    Piece(:armchair, 1.7, 3.4, 0.8, 0.75),
    Piece(:counter, 0.6, 0.1, 2.2, 0.55),
    Piece(:stove, 2.85, 0.1, 0.7, 0.55),
    Piece(:shelves, 3.7, 0.1, 0.95, 0.3),
    Piece(:table, 2.3, 1.6, 1.4, 0.85),
    Piece(:chair, 3.1, 1.1, 0.4, 0.4),
    Piece(:pond, 5.8, 2.6, 1.8, 1.6),
    Piece(:tree, 6.2, 0.3, 1.6, 1.6),
    Piece(:plant, 7.6, 5.9, 0.45, 0.45),
  ],
  bearing: 98,
}
