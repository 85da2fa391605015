// The rules of the morning that ends a night.
import json { Json }
import ./errand
import ./homes { Home }
import ./night { Night }

// Each home has one keepsake that's for somebody there, so it has one gift.
pub type Pastime = lingering | breakfast | outdoors | gift
pub Pastime is Json

// There's always something that there wasn't time for.
const pastimes_in_a_morning = 2

pub type Morning {
  pub readonly home: Home,
  // Whether the night brought this home's keepsake with it.
  pub readonly has_gift: Bool,
  pub readonly spent: List<Pastime>,
}
  // There's time for two pastimes, and none comes twice.
  claim @spent.size <= 2
  claim every later in 0..@spent.size {
    every earlier in 0..later { @spent[earlier] != @spent[later] }
  }
  // Nothing is given that the night didn't bring.
  claim if @spent.has(:gift) { @has_gift }
  // A morning stays in its home, and what's been done in it stays done.
  claim every method { @home == old @home and @has_gift == old @has_gift }
  claim every method {
    @spent.size >= old @spent.size and @spent[..old @spent.size] == old @spent
  }

// This is the only way to make a morning, so the light can't come on while the question is open.
pub fn Morning.after(night: Night) -> Morning? {
  claim (result is not none) == (night.possible.size == 1)
  claim if result is some(morning) {
    night.possible == [morning.home] and morning.spent.is_empty()
  }

  claim if result is some(morning) { morning.has_gift == errand.brings_gift(night) }

  // The light never shows that the dark was lying.
  claim if result is some(morning) {
    every step in night.steps { morning.home.answer(step.reach) == step.sensation }
  }

  Morning { home: try night.settled(), has_gift: errand.brings_gift(night), spent: [] }
}

pub fn Morning.is_over(self) -> Bool {
  claim result == (@spent.size == 2)

  @spent.size == pastimes_in_a_morning
}

pub fn Morning.offers(self, pastime: Pastime) -> Bool {
  claim result == (pastime is :lingering | :breakfast | :outdoors or @has_gift)

  pastime != :gift or @has_gift
}

pub fn Morning.has_time_for(self, pastime: Pastime) -> Bool {
  claim result
    == (@offers(pastime) and @spent.size < 2 and every done in @spent { done != pastime })

  @offers(pastime) and not @is_over() and not @spent.has(pastime)
}

pub fn Morning.spend(edit self, pastime: Pastime) {
  claim if old @has_time_for(pastime) {
    @spent == old @spent + [pastime]
  } else {
    identical(self, old self)
  }

  if @has_time_for(pastime) { @spent.push(pastime) }
}
