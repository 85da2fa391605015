// The mornings that have been found and the pastimes that have been had, which the browser keeps
// from one visit to the next.
import json { Json }
import storage
import ./homes { Home }
import ./keepsakes { Keepsake, earned_by }
import ./morning { Morning, Pastime }

data Album { mornings: List<Home> = [] }
Album is Json

live saved = storage.slot("mornings", Album {}, on.outside_change: restore())

var found_in_this_tab = Set<Home>()

pub live found = Home.all.filter(home => @saved.value.mornings.has(home))
pub live is_complete = @found.size == Home.all.size

pub fn keep(home: Home) {
  @found_in_this_tab.add(home)
  save(home)
}

// A tab that saves at the same instant as this one writes over its morning, so that's put back. An
// album that has been cleared is left alone.
fn restore() {
  if @saved.found is none { return }
  for home in @found_in_this_tab {
    if not @found.has(home) { save(home) }
  }
}

fn save(home: Home) {
  @saved.change(album => {
    if not album.mornings.has(home) { album.mornings.push(home) }
  })
}

data Occasion { home: Home, pastime: Pastime }
data Occasions { had: List<Occasion> = [] }
Occasions is Json

// These have a slot of their own. A tab that's been open since before there were keepsakes would
// drop them from the other, the next time that it found a morning.
live occasions = storage.slot("pastimes", Occasions {}, on.outside_change: restore_pastimes())

var had_in_this_tab = Set<Occasion>()

pub live earned = Keepsake.all.filter(
  keepsake => @occasions.value.had.any(one => earned_by(one.home, one.pastime) == keepsake)
)

pub live is_all_given = Keepsake.all.all(keepsake => has_had(keepsake.destination, :gift))

// A visit that the browser has kept hears of other visits' saves only after it's shown again.
pub fn read_again() {
  @saved.read_again()
  @occasions.read_again()
}

pub fn has_had(home: Home, pastime: Pastime) -> Bool {
  @occasions.value.had.has(Occasion { home, pastime })
}

pub fn keep_pastimes(today: Morning) {
  for pastime in today.spent {
    occasion = Occasion { home: today.home, pastime }
    @had_in_this_tab.add(occasion)
    save_pastime(occasion)
  }
}

// This does for pastimes what `restore` does for mornings.
fn restore_pastimes() {
  if @occasions.found is none { return }
  for occasion in @had_in_this_tab { save_pastime(occasion) }
}

fn save_pastime(occasion: Occasion) {
  if has_had(occasion.home, occasion.pastime) { return }
  @occasions.change(all => {
    if not all.had.has(occasion) { all.had.push(occasion) }
  })
}
