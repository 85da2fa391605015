import ../homes { Home }
import ../morning { Pastime, morning_in }

test "the figures in a morning are the people that the home is said to have" (home: Home) {
  expect company(home).map(figure => figure.name).join(" and ") == home.company
}

test "whatever the morning is spent on, nobody goes through a wall, the furniture or the floor" {
  var today = morning_in(each(Home.all))
  today.spend(each(Pastime.all))
  today.spend(each(Pastime.all))
  drawn = plan_of(today.home)
  walls = drawn.rooms.filter(room => room.surface.is_indoors).flat_map(room => drawn.walls(room))
  obstacles =
    walls + drawn.pieces.filter(piece => piece.kind != :rug).map(piece => piece.area) + [drawn.bed]

  var walked = 0.0
  for _ in 0..400 {
    for figure in figures(today, walked) {
      expect obstacles.first_where(obstacle => obstacle.overlaps(figure.area)) is none
    }

    height = figures(today, walked)[0].bottom
    walked = walk_on(today, walked, 0.05)
    expect (figures(today, walked)[0].bottom - height).abs() < 0.16
  }

  expect walked == F64(today.spent.size)
  goal = scene(today.home, today.spent.last()).route.last() else panic("every pastime has a route")
  expect figures(today, walked)[0].area.has(goal)
}
