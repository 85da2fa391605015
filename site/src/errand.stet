// How a night's keepsake is getting on: whether it's been found, and whether it can still be given.
import ./homes { Reach, all_reaches }
import ./keepsakes { Keepsake, lies_in }
import ./night { Night, after_daring }

pub fn is_found(night: Night) -> Bool {
  claim result
    == (night.keepsake is some(carried) and any step in night.steps {
      step.reach == :pillow(carried) and step.sensation == :found(carried)
    })

  night.steps.any(step => step.sensation is :found(_))
}

// Every home that's left has the keepsake, so the pillow has nothing to tell, and can't be felt.
pub fn is_too_late(night: Night) -> Bool {
  claim result
    == (night.keepsake is some(carried)
      and not is_found(night)
      and every home in night.possible { lies_in(carried, home) })

  carried = night.keepsake else return false
  night.known_answer(:pillow(carried)) == :found(carried) and not is_found(night)
}

// The night has ended in the home that its keepsake is for, with the keepsake in hand.
pub fn brings_gift(night: Night) -> Bool {
  claim result
    == (night.keepsake is some(carried)
      and night.possible == [carried.destination]
      and is_found(night))

  carried = night.keepsake else return false
  night.settled() == carried.destination and is_found(night)
}

// Whether these reaches can all be made, one after another, and end with the gift.
spec fn leads_to_gift(night: Night, run: [Reach]) -> Bool {
  next = run.first() else return brings_gift(night)
  night.refusal(next) is none and leads_to_gift(after_daring(night, next), run[1..])
}

// A run of reaches that leads to the gift, if there is one. A night is over within five, so they
// can all be tried.
fn way_to_gift(night: Night) -> List<Reach>? {
  claim if result is some(run) { leads_to_gift(night, run) }
  claim if result is none {
    every run: List<Reach> { not leads_to_gift(night, run) }
  }

  if brings_gift(night) { return [] }
  for at, reach in all_reaches {
    invariant every run: List<Reach> {
      if run.first() is some(next) and all_reaches[..at].has(next) { not leads_to_gift(night, run) }
    }

    var later = copy night
    if later.dare(reach) and way_to_gift(later) is some(rest) { return [reach] + rest }
  }

  none
}

// The keepsake that's being carried, once no run of reaches can lead to its gift.
pub fn stranded(night: Night) -> Keepsake? {
  spec is_hopeless = every run: List<Reach> { not leads_to_gift(night, run) }
  claim result == if is_hopeless { night.keepsake } else { none }

  carried = try night.keepsake
  if way_to_gift(night) is none { carried } else { none }
}
