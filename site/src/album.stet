// The mornings that have been found, which the browser keeps from one visit to the next.
import json { Json }
import storage
import ./homes { Home }

data Album { mornings: List<Home> = [] }
Album is Json

live saved = storage.slot("mornings", Album {}, on.outside_change: restore())

var found_in_this_tab = Set<Home>()

pub live found = Home.all.filter(home => @saved.value.mornings.has(home))
pub live is_complete = @found.size == Home.all.size

pub fn keep(home: Home) {
  @found_in_this_tab.add(home)
  save(home)
}

// A tab that saves at the same instant as this one writes over its morning, so that's put back. An
// album that has been cleared is left alone.
fn restore() {
  if @saved.found is none { return }
  for home in @found_in_this_tab {
    if not @found.has(home) { save(home) }
  }
}

fn save(home: Home) {
  @saved.change(album => {
    if not album.mornings.has(home) { album.mornings.push(home) }
  })
}
