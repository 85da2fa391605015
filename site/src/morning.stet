// The rules of the morning that ends a night.
import ./homes { Home }
import ./night { Night }

pub type Pastime = lingering | breakfast | outdoors

// There's always one thing that there wasn't time for.
const pastimes_in_a_morning = 2

pub type Morning { pub readonly home: Home, pub readonly spent: List<Pastime> }
  claim @spent.size <= pastimes_in_a_morning

// This is the only way to make a morning, so the light can't come on while the question is open.
pub fn Morning.after(night: Night) -> Morning? {
  claim (result is not none) == (night.possible.size == 1)
  claim if result is some(morning) {
    night.possible == [morning.home] and morning.spent.is_empty()
  }

  // The light never shows that the dark was lying.
  claim if result is some(morning) {
    every step in night.steps { morning.home.answer(step.reach) == step.sensation }
  }

  Morning { home: try night.settled(), spent: [] }
}

pub fn Morning.is_over(self) -> Bool { @spent.size == pastimes_in_a_morning }

pub fn Morning.has_time_for(self, pastime: Pastime) -> Bool {
  not @is_over() and not @spent.has(pastime)
}

pub fn Morning.spend(edit self, pastime: Pastime) {
  if @has_time_for(pastime) { @spent.push(pastime) }
}
