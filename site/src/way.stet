// The way back to a home whose morning has been found.
import ./homes { Home, Reach, all_reaches }
import ./night { Night, after_daring }
import ./story { Story }

// Once the call has been used, a home may be standing with no way left to it.
pub type Way = by(List<Reach>) | closed

// The way to the home that's held, or none if the page isn't to look for one.
pub fn way_back(story: Story, found: [Home]) -> Way? {
  claim (result is not none)
    == (story.held is some(held)
      and found.has(held)
      and story.tonight.keepsake is none
      and any other in story.tonight.possible { other != held })

  // It leads to the home that's held, and no other run that does is shorter, or wins a tie.
  claim if story.held is some(held) and result is some(:by(best)) {
    leads_to(story.tonight, held, best) and every run: List<Reach> {
      if leads_to(story.tonight, held, run) { is_as_good(best, run) }
    }
  }

  claim if story.held is some(held) and result == :closed {
    every run: List<Reach> { not leads_to(story.tonight, held, run) }
  }

  (tonight, home) = (story.tonight, try story.held)
  if not found.has(home) or tonight.keepsake is not none or tonight.settled() is not none {
    return none
  }

  if shortest_run(tonight, home) is some(run) { :by(run) } else { :closed }
}

// Whether these reaches can all be made, one after another, and leave just this home.
pub spec fn leads_to(night: Night, home: Home, run: [Reach]) -> Bool {
  claim if result { night.possible.has(home) }

  next = run.first() else return night.possible == [home]
  night.refusal(next) is none and leads_to(after_daring(night, next), home, run[1..])
}

// The shorter run is better. In a tie, the first reach in which they differ decides.
spec fn is_as_good(run: [Reach], other: [Reach]) -> Bool {
  claim if result { run.size <= other.size }

  if run.size != other.size { return run.size < other.size }
  if run.is_empty() { return true }
  if run[0] == other[0] {
    is_as_good(run[1..], other[1..])
  } else {
    place(run[0]) < place(other[0])
  }
}

// Where a reach's button comes: the eight senses, then the six names, then the pillow.
spec fn place(reach: Reach) -> Int {
  match reach {
    :sense(sense) => Int(sense)
    :call(name) => 8 + Int(name)
    :pillow(keepsake) => 14 + Int(keepsake)
  }
}

// The fewest reaches that leave just this home, if any do. `all_reaches` is in the order of the
// buttons, so a tie goes to the run that's met first.
fn shortest_run(night: Night, home: Home) -> List<Reach>? {
  claim if result is some(best) { leads_to(night, home, best) }
  claim every run: List<Reach> {
    if leads_to(night, home, run) { result is some(best) and is_as_good(best, run) }
  }

  if not night.possible.has(home) { return none }
  if night.settled() == home { return [] }

  var best: List<Reach>? = none
  for at, reach in all_reaches {
    invariant if best is some(kept) {
      leads_to(night, home, kept) and not kept.is_empty() and place(kept[0]) < at
    }

    invariant every run: List<Reach> {
      if run.first() is some(next) and place(next) < at and leads_to(night, home, run) {
        best is some(kept) and is_as_good(kept, run)
      }
    }

    var later = copy night
    if not later.dare(reach) { continue }
    rest = shortest_run(later, home) else continue
    if best is some(run) and run.size <= 1 + rest.size { continue }
    best = [reach] + rest
  }

  best
}
