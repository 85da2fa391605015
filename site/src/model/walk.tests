import ../homes { Home }
import ../keepsakes { Keepsake }
import ../morning { Pastime, gift_morning_in }

test "the figures in a morning are the people that the home is said to have" (home: Home) {
  expect company(home).map(figure => figure.name).join(" and ") == home.company
}

test "whatever the morning is spent on, nobody goes through a wall, the furniture or the floor" {
  var today = gift_morning_in(each(Home.all))
  today.spend(each(Pastime.all))
  today.spend(each(Pastime.all))
  drawn = plan_of(today.home)
  walls = drawn.rooms.filter(room => room.surface.is_indoors).flat_map(room => drawn.walls(room))
  obstacles =
    walls + drawn.pieces.filter(piece => piece.kind != :rug).map(piece => piece.area) + [drawn.bed]

  var walked = 0.0
  for frame in 0..600 {
    for figure in figures(today, walked) {
      expect obstacles.first_where(obstacle => obstacle.overlaps(figure.area)) is none
    }

    height = figures(today, walked)[0].bottom
    walked = walk_on(today, walked, 0.035, if today.is_over() { 0.035 * F64(frame) } else { 0.0 })
    expect (figures(today, walked)[0].bottom - height).abs() < 0.16
  }

  expect walked == if today.is_over() { 3.0 } else { 1.0 }
  goal = scene(today.home, today.spent.last()).route.last() else panic("every pastime has a route")
  expect figures(today, F64(today.spent.size))[0].area.has(goal)
}

// Where the prose has the player in each scene, and who is in the room.
table gathering(home: Home, pastime: Pastime?) -> Str {
  :terrace | none or some(:lingering) => "back bedroom: you, Col"
  :terrace | some(:breakfast)         => "kitchen: you, Mam, Col"
  :terrace | some(:outdoors)          => "yard: you, Mam"
  :terrace | some(:gift)              => "kitchen: you, Mam"
  :bakery  | none or some(:lingering) => "attic: you, Bernie"
  :bakery  | some(:breakfast)         => "bakehouse: you, Bernie"
  :bakery  | some(:outdoors)          => "street: you, Bernie"
  :bakery  | some(:gift)              => "attic: you, Bernie"
  :boat    | none or some(:lingering) => "cabin: you, Anselm"
  :boat    | some(:breakfast)         => "galley: you, Anselm"
  :boat    | some(:outdoors)          => "stern: you, Anselm"
  :boat    | some(:gift)              => "galley: you, Anselm"
  :avenue  | none                     => "our room: you, Anselm"
  :avenue  | some(:lingering)         => "Josie’s: you, Josie"
  :avenue  | some(:breakfast)         => "kitchen: you, Anselm, Josie"
  :avenue  | some(:outdoors)          => "lawn: you, Anselm, Josie"
  :avenue  | some(:gift)              => "kitchen: you, Anselm"
  :cottage | none or some(:lingering) => "bedroom: you, Bosun"
  :cottage | some(:breakfast)         => "kitchen: you, Bosun"
  :cottage | some(:outdoors)          => "outside: you, Bosun"
  :cottage | some(:gift)              => "kitchen: you, Bosun"
  :annex   | none                     => "your room: you"
  :annex   | some(:lingering)         => "your room: you, Kit"
  :annex   | some(:breakfast)         => "Josie’s kitchen: you, Josie, Kit"
  :annex   | some(:outdoors)          => "garden: you, Kit"
  :annex   | some(:gift)              => "your room: you, Kit"
}

fn room_of(home: Home, figure: Solid) -> Text {
  plan_of(home).rooms.first_where(room => room.area.has(figure.area.center()))?.name else "outside"
}

// The player's room and who is in it, as `gathering` words them.
pub fn gathered(home: Home, standing: [Solid]) -> Text {
  room = room_of(home, standing[0])
  var names = List<Text>()
  for figure in standing {
    if figure.shape is :actor(actor) and room_of(home, figure) == room {
      names.push(actor.figure.name)
    }
  }

  "{room}: {names.join(", ")}"
}

test "in each scene, the player is in the room and with the people that the prose says" {
  var today = gift_morning_in(each(Home.all))
  for _ in 0..each(0..=2) { today.spend(each(Pastime.all)) }

  standing = figures(today, F64(today.spent.size))
  expect gathered(today.home, standing) == gathering(today.home, today.spent.last())
}

test "in a gift's scene, the player is beside whoever gets it" {
  keepsake = each(Keepsake.all)
  var today = gift_morning_in(keepsake.destination)
  today.spend(:gift)
  standing = figures(today, 1.0)
  beside =
    standing[1..].filter(one => one.area.center().distance_to(standing[0].area.center()) < 1.25)
  expect gathered(today.home, standing[..1] + beside)
    .ends_with(": you, {keepsake.recipient.spoken}")
}
