// Makes the reaches of the way back, which way.stet works out.
import ./bookmark
import ./homes { Home }
import ./way

// Returns false, and changes nothing, if there's no way to follow.
pub fn follow_the_way(found: [Home]) -> Bool {
  spec before = old bookmark.so_far
  spec now = bookmark.so_far.tonight
  claim match way.way_back(before, found) {
    some(:by(run)) => result and now.reaches() == before.tonight.reaches() + run
    else => not result and identical(bookmark.so_far, before)
  }

  // It never wakes you in any home but the one that you held, or in one that you haven't found.
  claim if result {
    before.held is some(home) and now.possible == [home] and found.has(home)
  }

  some(:by(run)) = way.way_back(bookmark.so_far, found) else return false
  for at, reach in run {
    invariant before.held is some(home) and way.leads_to(bookmark.so_far.tonight, home, run[at..])
    invariant bookmark.so_far.tonight.reaches() == before.tonight.reaches() + run[..at]

    _ = bookmark.dare(reach)
  }

  true
}
