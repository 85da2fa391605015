// Moves the figures from one scene of a morning to the next.
import ../morning { Morning }
import ../picture/easing { progress }
import ../plans/geometry { Area, Point }
import ../plans/survey { plan_of }
import ./solid { Solid }
import ./staging { Figure, Scene, company, ending, scene, you }

const meters_a_second = 2.6
const shortest_walk_seconds = 1.6

// Once the morning is spent, the player may still be two walks from its second pastime. With each
// walk kept this short, that scene stands for at least three seconds before the ending begins, and
// the ending is reached within fifteen.
const longest_late_walk_seconds = 3.5
const seconds_before_ending = 10.0

// A figure's box starts this far above its feet, so that it clears the stairs that it's on.
pub const ankle_height = 0.3

pub data Actor { figure: Figure, opacity: F64 }

// The morning's first scene is number 0, each pastime adds one, and the ending comes last.
fn scene_number(today: Morning, number: Int) -> Scene {
  if number > today.spent.size { return ending(today.home) }
  scene(today.home, if number == 0 { none } else { today.spent[number - 1] })
}

// The way from one scene to the next goes back only as far as where their routes part.
fn path(today: Morning, from: Int) -> List<Point> {
  bedside: List<Point> = [plan_of(today.home).bedside]
  back = bedside + scene_number(today, from).route
  onward = bedside + scene_number(today, from + 1).route
  var shared = 1
  while shared < min(back.size, onward.size) and back[shared] == onward[shared] { shared += 1 }

  back[shared - 1..].reversed() + onward[shared..]
}

fn length(points: [Point]) -> F64 {
  List.filled_by(points.size - 1, index => points[index].distance_to(points[index + 1])).sum()
}

fn point_along(points: [Point], part: F64) -> Point {
  var left = part * length(points)
  for index in 1..points.size {
    stretch = points[index - 1].distance_to(points[index])
    if left < stretch {
      return points[index - 1].toward(points[index], left / stretch)
    }

    left -= stretch
  }

  points[points.size - 1]
}

// `walked` counts scenes, so 1.5 is halfway from the first pastime to the second. `since_spent` is
// the number of seconds since the second was chosen, or 0 if it hasn't been.
pub fn walk_on(today: Morning, walked: F64, seconds: F64, since_spent: F64) -> F64 {
  goal = today.spent.size + if since_spent <= seconds_before_ending { 0 } else { 1 }

  // The ending doesn't wait for a tab that was hidden.
  if since_spent >= seconds_before_ending + longest_late_walk_seconds { return F64(goal) }
  from = walked.floor().to_int_clamped()
  if from >= goal { return walked }
  stroll = max(shortest_walk_seconds, length(path(today, from)) / meters_a_second)
  whole_walk = if today.is_over() { min(stroll, longest_late_walk_seconds) } else { stroll }
  needed = (F64(from + 1) - walked) * whole_walk
  if seconds < needed {
    walked + seconds / whole_walk
  } else {
    walk_on(today, F64(from + 1), seconds - needed, since_spent)
  }
}

// The player walks. The others fade from one place to the next, as people do in a memory.
pub fn figures(today: Morning, walked: F64) -> List<Solid> {
  from = walked.floor().to_int_clamped()
  part = walked - F64(from)
  here = if part > 0.0 {
    point_along(path(today, from), part)
  } else {
    scene_number(today, from).route.last() else plan_of(today.home).bedside
  }

  var solids: List<Solid> = [stand(today, you(today.home), here, 1.0)]
  for index, figure in company(today.home) {
    before = scene_number(today, from).places.get(index)
    after = scene_number(today, walked.ceil().to_int_clamped()).places.get(index)
    place = (if part < 0.5 { before } else { after }) else continue
    opacity = if before == after { 1.0 } else { progress((part - 0.5).abs(), 0.05, 0.35) }
    solids.push(stand(today, figure, place, opacity))
  }

  solids
}

fn stand(today: Morning, figure: Figure, at: Point, opacity: F64) -> Solid {
  Solid(
    Area.around([at]).grown(0.14),
    ankle_height,
    figure.height,
    figure.clothes,
    shape: :actor(Actor { figure, opacity }),
  ).raised(plan_of(today.home).height_at(at))
}
