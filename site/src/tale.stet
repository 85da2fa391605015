// Everything that the player can do to the tale, and the state that the views read.
import ./album
import ./bookmark
import ./chimes
import ./errand
import ./homes { Home, Reach }
import ./keepsakes { Keepsake }
import ./morning { Pastime }
import ./scrolling { turn_to_newest }
import ./sitting
import ./way
import ./wayfinding { follow_the_way }

pub live tonight = bookmark.so_far.tonight
pub live today = bookmark.so_far.today
pub live held = bookmark.so_far.held
pub live stranded = errand.stranded(@tonight)
pub live way_back = way.way_back(bookmark.so_far, album.found)

// The one that's under the pillow can always be taken out, even if the album has just been cleared.
pub live offered = Keepsake.all.filter(
  keepsake => @tonight.steps.is_empty()
    and (album.earned.has(keepsake) or @tonight.keepsake == keepsake)
)

// Puts a keepsake under the pillow, or takes it out if it's there already.
pub fn choose(keepsake: Keepsake) {
  bookmark.choose(if @tonight.keepsake == keepsake { none } else { keepsake })
}

pub fn dare(reach: Reach) {
  if bookmark.dare(reach) { tell_answer() }
}

pub fn find_the_way() {
  if follow_the_way(album.found) { tell_answer() }
}

fn tell_answer() {
  sitting.note_reach()
  chimes.ring(@tonight.possible)

  // The button that was pressed is now disabled or gone, and can't keep the focus.
  Window.focus("choices")
  turn_to_newest()
}

pub fn hold(home: Home) {
  bookmark.hold(home)
  turn_to_newest()
}

pub fn spend(pastime: Pastime) {
  bookmark.spend(pastime)
  if @today is some(today) { album.add_pastimes(today) }
  Window.focus("choices")
  turn_to_newest()
}

pub fn sleep_again() {
  bookmark.start_over()
  sitting.begin()
  Window.focus("choices")
  turn_to_newest()
}
