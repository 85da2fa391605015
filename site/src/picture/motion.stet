// The picture's own sense of time. The tale changes at once, and the picture catches up with it, so
// no animation can ever hold up the player or change an answer.
import ../homes { Home }
import ../model/decor { surroundings }
import ../model/house { wall_height }
import ../model/walk { walk_on }
import ../morning { Morning }
import ../night { Night }
import ../plans/geometry { Area }
import ../plans/survey { plan_of }
import ./camera { Pose }
import ./easing { eased, mix, progress }

// These are seconds after a reach.
const erasing_starts = 1.2
const erasing_ends = 3.8

// A hidden tab gets no frames, so a longer gap than this counts as a pause.
const longest_frame_seconds = 0.5

// Every animation is over in this many seconds.
const long_enough = 60.0

// All that the picture knows of the tale.
pub data Cue { night: Night, held: Home? = none, today: Morning? = none }

pub type Motion {
  pub readonly seconds: F64 = 0.0,
  // The part of the picture's plane that's in view.
  pub readonly frame: Area = Area(-5, -5, 10, 10),
  // How many of the morning's scenes the player's figure has got through.
  pub readonly walked: F64 = 0.0,
  // When each of the night's steps was first seen.
  step_times: List<F64> = [],
  since_light: F64 = 0.0,
  // The ending is due by the clock, so this counts pauses, and runs even in a still picture.
  since_spent: F64 = 0.0,
  brightness: List<F64> = List.filled(Home.all.size, 0.0),
}

// What was told before the picture appeared, as after a reload, isn't played out again.
pub fn Motion.new(told: Cue) -> Motion {
  var motion = Motion { step_times: List.filled(told.night.steps.size, -long_enough) }
  if told.today is some(today) {
    motion.since_light = long_enough
    if today.is_over() { motion.since_spent = long_enough }
    motion.walked = walk_on(today, 0.0, long_enough, motion.since_spent)
  }

  motion
}

// `gap` is the number of seconds since the last frame.
pub fn Motion.next_frame(edit self, cue: Cue, gap: F64, is_still: Bool) {
  if cue.today is some(today) and today.is_over() { @since_spent += gap }
  if is_still { @skip_ahead(cue) } else { @advance(cue, min(gap, longest_frame_seconds)) }
}

fn Motion.advance(edit self, cue: Cue, seconds: F64) {
  night = cue.night
  while @step_times.size < night.steps.size { @step_times.push(@seconds) }
  @seconds += seconds
  if cue.today is some(today) {
    @since_light += seconds
    @walked = walk_on(today, @walked, seconds, @since_spent)
  }

  for home in Home.all {
    @brightness[Int(home)] =
      mix(@brightness_of(home), due_brightness(cue, home), closing(seconds, 0.3))
  }

  // The frame follows more closely in the light, to keep up with the model as it turns.
  in_view = Home.all.filter(home => @erased(night, home) < 0.8)
  @frame = blend(
    @frame,
    Area.around(in_view.flat_map(home => @extent(home).corners())),
    closing(seconds, mix(0.6, 0.08, @light())),
  )
}

// For those who ask for less motion, every change is over at once, and the clock stands still.
pub fn Motion.skip_ahead(edit self, cue: Cue) {
  @seconds = -long_enough
  @step_times.clear()
  @advance(cue, long_enough)
}

pub fn Motion.brightness_of(self, home: Home) -> F64 { @brightness[Int(home)] }

pub fn Motion.since_step(self, index: Int) -> F64 { @seconds - @step_times[index] }

// How much of a home's plan has been rubbed out, from 0 to 1.
pub fn Motion.erased(self, night: Night, home: Home) -> F64 {
  index = night.steps.find_where(step => step.erased.has(home)) else return 0.0
  progress(@since_step(index), erasing_starts, erasing_ends)
}

// How far the light has spread, from 0 to 1.
pub fn Motion.light(self) -> F64 { eased(@since_light, 0.0, 1.6) }

// In the dark, each plan sways a little round the sleeper, at a pace of its own. In the light it
// turns a corner to the eye, and only then stands up.
pub fn Motion.pose(self, home: Home) -> Pose {
  plan = plan_of(home)
  sway = 2.0 * (@seconds * (0.2 + 0.03 * F64(Int(home)))).sin_full_range()
  Pose {
    pivot: plan.sleeper(),
    degrees: mix(plan.bearing + sway, 45.0, eased(@since_light, 0.6, 3.0)),
    tilt: eased(@since_light, 1.0, 3.0),
    rise: eased(@since_light, 2.6, 4.4),
  }
}

fn Motion.extent(self, home: Home) -> Area {
  (plan, pose) = (plan_of(home), @pose(home))
  var corners = plan.rooms.flat_map(room => room.area.corners(z: room.height() + wall_height))
    + plan.stairs.corners()
  if @since_light > 0.0 {
    corners += surroundings(home).flat_map(ground => ground.area.corners(z: ground.bottom))
  }

  Area.around(corners.map(corner => pose.flatten(corner))).grown(mix(0.7, 0.4, pose.rise))
}

// The fewer homes there are, the surer each one looks.
fn due_brightness(cue: Cue, home: Home) -> F64 {
  if cue.held is some(held) {
    return if held == home { 1.0 } else { 0.18 }
  }

  1.1 - 0.11 * F64(cue.night.possible.size)
}

// The part of a gap that closes in this time, for something that lags by `lag` seconds.
fn closing(seconds: F64, lag: F64) -> F64 { 1.0 - (-seconds / lag).exp() }

fn blend(from: Area, to: Area, part: F64) -> Area {
  Area {
    west: mix(from.west, to.west, part),
    north: mix(from.north, to.north, part),
    east: mix(from.east, to.east, part),
    south: mix(from.south, to.south, part),
  }
}
