// The mornings that have been found, which the browser keeps from one visit to the next.
import json { Json }
import storage
import ./homes { Home }

data Album { mornings: List<Home> = [] }
Album is Json

live saved = storage.slot("mornings", Album {})

pub live found = Home.all.filter(home => @saved.value.mornings.has(home))
pub live is_complete = @found.size == Home.all.size

pub fn keep(home: Home) {
  @saved.change(album => {
    if not album.mornings.has(home) { album.mornings.push(home) }
  })
}
