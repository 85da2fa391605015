// Everything that the player can do to the tale, and the state that the views read.
import browser
import ./album
import ./bookmark
import ./chimes
import ./errand
import ./homes { Home, Reach }
import ./keepsakes { Keepsake }
import ./morning { Pastime }
import ./passages
import ./scrolling { turn_to_newest }
import ./way

// This leaves time to read the last answer, and to watch the last plan go.
const wait_for_light = 6s

// After a reload that plan has gone already, and the page has taken some time to load.
const wait_for_light_after_reload = 3s

pub live tonight = bookmark.so_far.tonight
pub live today = bookmark.so_far.today
pub live held = bookmark.so_far.held
pub live stranded = errand.stranded(@tonight)
pub live way_back = way.way_back(bookmark.so_far, album.found)

// The one that's under the pillow can always be taken out, even if the album has just been cleared.
pub live offered = Keepsake.all.filter(
  keepsake => @tonight.steps.is_empty()
    and (album.earned.has(keepsake) or @tonight.keepsake == keepsake)
)

// How often the story has been replaced. The picture and the wait for the light begin again each
// time.
pub var fresh_starts = 0
var has_reached_since_loading = false

// Puts a keepsake under the pillow, or takes it out if it's there already.
pub fn choose(keepsake: Keepsake) {
  bookmark.choose(if @tonight.keepsake == keepsake { none } else { keepsake })
}

pub fn dare(reach: Reach) {
  if bookmark.dare(reach) { tell_answer() }
}

pub fn find_the_way() {
  if follow_the_way(album.found) { tell_answer() }
}

// Returns false, and changes nothing, if there's no way to follow.
fn follow_the_way(found: [Home]) -> Bool {
  spec before = old bookmark.so_far
  spec now = bookmark.so_far.tonight
  claim match way.way_back(before, found) {
    some(:by(run)) => result and now.reaches() == before.tonight.reaches() + run
    else => not result and identical(bookmark.so_far, before)
  }

  // It never wakes you in any home but the one that you held, or in one that you haven't found.
  claim if result {
    before.held is some(home) and now.possible == [home] and found.has(home)
  }

  some(:by(run)) = way.way_back(bookmark.so_far, found) else return false
  for at, reach in run {
    invariant before.held is some(home) and way.leads_to(bookmark.so_far.tonight, home, run[at..])
    invariant bookmark.so_far.tonight.reaches() == before.tonight.reaches() + run[..at]

    _ = bookmark.dare(reach)
  }

  true
}

fn tell_answer() {
  @has_reached_since_loading = true
  chimes.ring(@tonight.possible)

  // The button that was pressed is now disabled or gone, and can't keep the focus.
  Window.focus("choices")
  turn_to_newest()
}

pub fn hold(home: Home) {
  bookmark.hold(home)
  turn_to_newest()
}

task bring_the_light {
  run while @tonight.settled() is not none and @today is none
  restart on @fresh_starts

  await sleep(if @has_reached_since_loading { wait_for_light } else { wait_for_light_after_reload })
  bookmark.turn_on_light()
  dawn = @today else panic("this task only runs once the night is settled")
  turn_to_newest()
  chimes.ring_in_morning(dawn.home)
  album.keep(dawn.home)
}

pub fn spend(pastime: Pastime) {
  bookmark.spend(pastime)
  if @today is some(today) { album.keep_pastimes(today) }
  Window.focus("choices")
  turn_to_newest()
}

pub fn sleep_again() {
  bookmark.start_over()
  @fresh_starts += 1
  Window.focus("choices")
  turn_to_newest()
}

// Back and Forward can wake a visit just as it was left, though another has played on since.
task hear_of_coming_back {
  window.on_pageshow(event => if event.persisted { come_back() })
}

fn come_back() {
  album.read_again()
  if not bookmark.catch_up(album.earned) { return }
  @has_reached_since_loading = false
  @fresh_starts += 1
  turn_to_newest()
}

// This tab's morning may have been saved before the album kept pastimes.
task catch_the_album_up {
  if @today is some(today) { album.keep_pastimes(today) }
}

task find_the_place_after_a_reload {
  if passages.newest(bookmark.so_far) != :waking { turn_to_newest() }
}
