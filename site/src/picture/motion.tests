import ../model/solid { Solid }
import ../model/walk { figures, gathered }
import ../morning { Pastime, gift_morning_in, morning_in, way_to }
import ../night { night_after }

test "a plan is rubbed out steadily, and later reaches never bring it back" (gaps: List<u8>) {
  var tonight = night_after([:sense(:floor)]), motion = Motion(Cue { night: Night() }), before = 0.0
  for index, gap in gaps {
    motion.advance(Cue { night: tonight }, F64(gap) / 100.0)
    expect motion.erased(tonight, :terrace) >= before
    expect tonight.possible.all(home => motion.erased(tonight, home) == 0.0)
    before = motion.erased(tonight, :terrace)
    _ = tonight.dare(homes.all_reaches[index % homes.all_reaches.size])
  }

  motion.advance(Cue { night: tonight }, 4.0)
  expect motion.erased(tonight, :terrace) == 1.0
}

// Where an ending's words have the player, and who is in the room. The first of them is beside you.
table last_gathering(home: Home) -> Str {
  :terrace => "kitchen: you, Mam, Col"
  :bakery  => "bakehouse: you, Bernie"
  :boat    => "bow: you, Anselm"
  :avenue  => "kitchen: you"
  :cottage => "porch: you, Bosun"
  :annex   => "garden: you, Josie, Kit"
}

fn expect_ending(home: Home, standing: [Solid]) {
  expect gathered(home, standing) == last_gathering(home)
  if home == :avenue {
    expect standing.size == 1
  } else {
    expect standing[0].area.center().distance_to(standing[1].area.center()) < 1.25
  }
}

// Shows a morning at four frames a second, and returns the figures in each frame.
fn Motion.watch(edit self, today: Morning, seconds: Int, is_still: Bool) -> List<List<Solid>> {
  cue = Cue { night: night_after(way_to(today.home)), today }
  var frames = List<List<Solid>>()
  for _ in 0..4 * seconds {
    @next_frame(cue, 0.25, is_still)
    frames.push(figures(today, @walked))
  }

  frames
}

test "however soon it's chosen, the second pastime is shown, and then the ending, which stays" {
  set_time_limit(2m)
  (home, first) = (each(Home.all), each(Pastime.all))
  (second, is_still) = (each(Pastime.all.filter(other => other != first)), each(false, true))
  var today = gift_morning_in(home), motion = Motion(Cue { night: Night() })
  today.spend(first)
  _ = motion.watch(today, each(0, 2, 20), is_still)
  today.spend(second)

  frames = motion.watch(today, 15, is_still)
  (pastime, ending) = (figures(today, 2.0), frames[frames.size - 1])
  expect frames.count(frame => frame == pastime) >= 4 * 3
  expect_ending(home, ending)
  expect ending != pastime
  expect motion.watch(today, 5, is_still).all(frame => frame == ending)
}

test "a tab that's hidden once the morning is spent has reached the ending fifteen seconds later" {
  home = each(Home.all)
  var today = morning_in(home), motion = Motion(Cue { night: Night() })
  today.spend(:outdoors)
  today.spend(:lingering)
  motion.next_frame(Cue { night: night_after(way_to(home)), today }, 15.0, each(false, true))
  expect_ending(home, figures(today, motion.walked))
}

test "a picture that opens on a night has its erased plans gone, and the others whole" {
  for tonight in night.all_nights() {
    opened = Motion(Cue { night: tonight })
    expect Home.all.map(home => opened.erased(tonight, home))
      == Home.all.map(home => if tonight.possible.has(home) { 0.0 } else { 1.0 })
  }
}

test "a picture that opens on a morning is lit, and stays at its last pastime or its ending" {
  var today = morning_in(each(Home.all))
  pastimes = each(0..=2)
  for pastime in Pastime.all[..pastimes] { today.spend(pastime) }

  var motion = Motion(Cue { night: night_after(way_to(today.home)), today })
  expect motion.light() == 1.0 and motion.pose(today.home).rise == 1.0
  due = figures(today, [0.0, 1.0, 3.0][pastimes])
  expect motion.watch(today, 15, each(false, true)).all(frame => frame == due)
}
