test "each plan has the stairs, the paces, the bed and the floor that its home answers with" {
  home = each(Home.all)
  drawn = plan_of(home)
  paces = (drawn.bedside.distance_to(drawn.doors[0]) / plan.pace_length).round()
  expect drawn.treads().size == if home.answer(:sense(:stairs)) == :four_stairs { 4 } else { 13 }
  expect paces == if home.answer(:sense(:paces)) == :three_paces { 3.0 } else { 5.0 }
  expect drawn.is_bed_shared() == (home.answer(:sense(:bed)) == :someone_warm)
  expect drawn.rooms[0].surface
    == if home.answer(:sense(:floor)) == :lino { :lino } else { :boards }
}

test "the bed is in the bedroom, and no two rooms or furnishings are in the same place" {
  drawn = plan_of(each(Home.all))
  expect drawn.bed.corners().all(corner => drawn.rooms[0].area.has(corner))
  expect are_apart(drawn.rooms.map(room => room.area))
  expect are_apart(drawn.pieces.map(piece => piece.area) + [drawn.bed, drawn.stairs])
}

fn are_apart(areas: [Area]) -> Bool {
  areas.all(area => areas.count(other => area.grown(-0.01).overlaps(other)) == 1)
}

test "a door leaves a gap of its own width in the wall" {
  walls = terrace.walls(terrace.rooms[0])
  expect walls.size == 5
  expect walls.sum(wall => wall.width() + wall.depth()).is_near(3.2 + 3.2 + 3.0 + 3.0 - 0.8, 0.001)
}
