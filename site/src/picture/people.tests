import ../homes { Home }
import ../model/walk
import ../morning { Pastime, gift_morning_in }
import ../plans/geometry { Area }

// How wide a name is in ems, in DejaVu Serif, which is wider than the other fonts that it may get.
table ems(name: Str) -> F64 {
  "you"    => 1.9
  "Mam"    => 2.6
  "Col"    => 1.7
  "Bernie" => 3.4
  "Anselm" => 3.9
  "Josie"  => 2.75
  "Bosun"  => 3.2
  "Kit"    => 1.5
  else     => panic("{name} hasn't been measured")
}

// The pixels that a name's letters and their pale edge may take.
fn name_box(camera: Camera, solid: Solid, figure: Figure) -> Area {
  (at, em) = (name_point(camera, solid, figure), F64(camera.font_size()))
  half = ems(figure.name) / 2.0
  tail = if figure.name is "you" | "Josie" { 0.22 } else { 0.0 }
  Area.around([at + Point(-half, -0.76) * em, at + Point(half, tail) * em]).grown(1.75)
}

// The pixels that a figure may take, out to its hands, or to its nose and tail.
fn body_box(camera: Camera, solid: Solid, figure: Figure) -> Area {
  flat = facing_the_eye(camera, solid)
  half = if figure.build == :dog { 0.57 } else { 0.28 }
  Area.around([flat.pixel(Point(-half, -figure.height - 0.01)), flat.pixel(Point(half, 0.02))])
}

fn covered_by_names(camera: Camera, standing: [Solid]) -> List<Text> {
  var covered = List<Text>()
  for one in standing {
    for other in standing {
      (:actor(named), :actor(near)) = (one.shape, other.shape) else panic("a figure is an actor")
      if named == near { continue }
      label = name_box(camera, one, named.figure)
      if label.overlaps(body_box(camera, other, near.figure)) {
        covered.push("{named.figure.name} covers {near.figure.name}")
      }

      if label.overlaps(name_box(camera, other, near.figure)) {
        covered.push("{named.figure.name} covers the name of {near.figure.name}")
      }
    }
  }

  covered
}

test "in every scene, and at every size that has names, no name covers another figure or its name" {
  var today = gift_morning_in(each(Home.all))
  first = each(Pastime.all)
  today.spend(first)
  today.spend(if first == :outdoors { :breakfast } else { :outdoors })
  standing = walk.figures(today, each(0.0, 1.0, 2.0, 3.0))
  pose = Pose { pivot: Point(0, 0), degrees: 45, tilt: 1, rise: 1 }
  for tenths in 1..2000 {
    camera = Camera { pose, origin: Point(0, 0), scale: F64(tenths) / 10.0 }
    if camera.has_room_for_names() { expect covered_by_names(camera, standing) == [] }
  }
}
