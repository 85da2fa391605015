// The mornings that have been found and the pastimes that have been had, which the browser keeps
// from one visit to the next.
import json { Json }
import storage
import ./homes { Home }
import ./keepsakes { Keepsake, earned_by }
import ./morning { Morning, Pastime }

data FoundMornings { mornings: List<Home> = [] }
FoundMornings is Json

data Occasion { home: Home, pastime: Pastime }
data Occasions { had: List<Occasion> = [] }
Occasions is Json

// Each kind of entry has a slot of its own. A tab that's been open since before there were
// keepsakes would drop the pastimes from a shared one, the next time that it found a morning.
type Entry = morning(Home) | pastime(Occasion)
type Slot = mornings | pastimes

table slot_of(entry: Entry) -> Slot {
  :morning(_) => :mornings
  :pastime(_) => :pastimes
}

live mornings = storage.slot("mornings", FoundMornings {}, on.outside_change: restore(:mornings))
live pastimes = storage.slot("pastimes", Occasions {}, on.outside_change: restore(:pastimes))

var added_in_this_tab = Set<Entry>()

pub live found = Home.all.filter(home => has(:morning(home)))
pub live is_complete = @found.size == Home.all.size

pub live earned = Keepsake.all.filter(
  keepsake => @pastimes.value.had.any(one => earned_by(one.home, one.pastime) == keepsake)
)

pub live is_all_given = Keepsake.all.all(keepsake => has_had(keepsake.destination, :gift))

pub fn has_had(home: Home, pastime: Pastime) -> Bool { has(:pastime(Occasion { home, pastime })) }

pub fn add_morning(home: Home) { add(:morning(home)) }

pub fn add_pastimes(today: Morning) {
  for pastime in today.spent { add(:pastime(Occasion { home: today.home, pastime })) }
}

// A visit that the browser has kept hears of other visits' saves only after it's shown again.
pub fn read_again() {
  @mornings.read_again()
  @pastimes.read_again()
}

fn has(entry: Entry) -> Bool {
  match entry {
    :morning(home) => @mornings.value.mornings.has(home)
    :pastime(occasion) => @pastimes.value.had.has(occasion)
  }
}

// A slot saves nothing if the entry is there already.
fn add(entry: Entry) {
  @added_in_this_tab.add(entry)
  match entry {
    :morning(home) => @mornings.change(newest => push_once(edit newest.mornings, home))
    :pastime(occasion) => @pastimes.change(newest => push_once(edit newest.had, occasion))
  }
}

fn push_once<T: Equal + Copy + Owned>(edit items: List<T>, item: T) {
  from item

  if not items.has(item) { items.push(item) }
}

// A tab that saves at the same instant as this one writes over its entries, so those are put back.
// A slot that has been cleared is left alone.
fn restore(changed: Slot) {
  is_cleared = match changed {
    :mornings => @mornings.found is none
    :pastimes => @pastimes.found is none
  }

  if is_cleared { return }
  for entry in @added_in_this_tab {
    if slot_of(entry) == changed and not has(entry) { add(entry) }
  }
}
