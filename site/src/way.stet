// The way back to a home whose morning has been found.
import ./homes { Home, Reach, all_reaches }
import ./night { Night }
import ./story { Story }

// Once the call has been used, a home may be standing with no way left to it.
pub type Way = by(List<Reach>) | closed

// The way to the home that's held, or none if the page isn't to look for one.
pub fn way_back(story: Story, found: [Home]) -> Way? {
  (tonight, home) = (story.tonight, try story.held)
  if not found.has(home) or tonight.keepsake is not none or tonight.settled() is not none {
    return none
  }

  if shortest_run(tonight, home) is some(run) { :by(run) } else { :closed }
}

// The fewest reaches that leave just this home, if any do. `all_reaches` is in the order of the
// buttons, so a tie goes to the run that's met first.
fn shortest_run(night: Night, home: Home) -> List<Reach>? {
  if not night.possible.has(home) { return none }
  if night.settled() == home { return [] }

  var best: List<Reach>? = none
  for reach in all_reaches {
    var later = copy night
    if not later.dare(reach) { continue }
    rest = shortest_run(later, home) else continue
    if best is some(run) and run.size <= 1 + rest.size { continue }
    best = [reach] + rest
  }

  best
}
