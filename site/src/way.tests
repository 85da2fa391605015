import ./keepsakes { Keepsake }
import ./night { all_nights }
import ./telling

// The buttons in reading order. They're written by hand, so that the order of ties doesn't come
// from the list that the search goes through.
const buttons = [
  "Count the stairs",
  "Pace to the door",
  "Feel for a switch",
  "Feel the covers",
  "Reach across the bed",
  "Put a foot down",
  "Lie still and listen",
  "Breathe in",
  "Call Mam",
  "Call Bernie",
  "Call Anselm",
  "Call Josie",
  "Call Bosun",
  "Call Kit",
]

fn place_of(reach: Reach) -> Int {
  buttons.find_where(button => button == telling.label(reach)) else panic("each has a button")
}

fn holding(home: Home, after: [Reach] = [], keepsake: Keepsake? = none) -> Story {
  var story = Story(keepsake: keepsake)
  for reach in after { expect story.dare(reach) }

  story.hold(home)
  story
}

test "from the start, each home is three reaches away" {
  expect Home.all.map(home => way_back(holding(home), Home.all)) == [
    :by([:sense(:stairs), :sense(:paces), :sense(:switch)]),
    :by([:sense(:stairs), :sense(:listen), :call(:bernie)]),
    :by([:sense(:paces), :sense(:floor), :sense(:switch)]),
    :by([:sense(:stairs), :sense(:paces), :call(:anselm)]),
    :by([:sense(:switch), :sense(:bed), :call(:bosun)]),
    :by([:sense(:paces), :sense(:switch), :call(:josie)]),
  ]
}

test "a way is looked for only to a morning that's been found, and only without a keepsake" {
  home = each(Home.all)
  expect way_back(holding(home), [home]) is some(:by(_))
  expect way_back(holding(home), []) is none
  expect way_back(holding(home), Home.all.filter(other => other != home)) is none
  expect way_back(holding(home, keepsake: each(Keepsake.all)), Home.all) is none
  expect way_back(Story(), Home.all) is none
}

test "the way to Shingle End is closed once Mam has been called, although it stands" {
  story = holding(:cottage, after: [:sense(:stairs), :call(:mam)])
  expect story.held == :cottage and way_back(story, Home.all) == :closed
}

test "from every point of every night, the way is the best of the nights that go on to that home" {
  set_time_limit(2m)
  home = each(Home.all)
  nights = all_nights()
  ending_there = nights.filter(night => night.settled() == home).map(night => night.reaches())
  var best = Map<List<Reach>, List<Reach>>()
  for run in ending_there.sorted_by(run => (run.size, run.map(place_of))) {
    for made in 0..run.size { _ = best.get_or_insert(run[..made], run[made..]) }
  }

  for night in nights {
    due: Way? = if not night.possible.has(home) or night.possible.size == 1 {
      none
    } else if best.get(night.reaches()) is some(rest) {
      :by(rest)
    } else {
      :closed
    }

    expect way_back(holding(home, after: night.reaches()), Home.all) == due
  }
}
