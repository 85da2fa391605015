// Finds the player's place again after a reload, Back or Forward.
import browser
import ./album
import ./bookmark
import ./passages
import ./scrolling { turn_to_newest }
import ./sitting

task find_the_place_after_a_reload {
  if passages.newest(bookmark.so_far) != :waking { turn_to_newest() }
}

// Back and Forward can wake a visit just as it was left, though another has played on since.
task hear_of_coming_back {
  window.on_pageshow(event => if event.persisted { come_back() })
}

fn come_back() {
  album.read_again()
  if not bookmark.catch_up(album.earned) { return }
  sitting.begin()
  turn_to_newest()
}
