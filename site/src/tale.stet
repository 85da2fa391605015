// Everything that the player can do to the tale, and the state that the views read.
import ./album
import ./bookmark
import ./chimes
import ./homes { Home, Reach }
import ./morning { Pastime }

// This leaves time to read the last answer, and to watch the last plan go.
const wait_for_light = 6s

pub live tonight = bookmark.so_far.tonight
pub live today = bookmark.so_far.today
pub var nights_slept = 0

// The home that the player is holding in mind. It has no say in the tale's answers.
pub live held = if @chosen is some(home) and @tonight.possible.has(home) { @chosen } else { none }
var chosen: Home? = none

live last_answer =
  if @tonight.steps.is_empty() { "waking" } else { "step-{@tonight.steps.size - 1}" }

pub fn dare(reach: Reach) {
  if not bookmark.dare(reach) { return }
  chimes.ring(@tonight.possible)

  // The button that was pressed is now disabled, and can't keep the focus.
  Window.focus("choices")
  turn_to(@last_answer)
}

// Holds a home in mind, or lets go of it if it's held already.
pub fn hold(home: Home) {
  @chosen = if @chosen == home { none } else { home }
  turn_to(if @chosen is none { @last_answer } else { "recollection" })
}

task bring_the_light {
  run while @tonight.settled() is not none

  await sleep(wait_for_light)
  bookmark.turn_on_light()
  dawn = @today else panic("this task only runs once the night is settled")
  @chosen = none
  turn_to("morning")
  chimes.ring_in_morning(dawn.home)
  album.keep(dawn.home)
}

pub fn spend(pastime: Pastime) {
  bookmark.spend(pastime)
  Window.focus("choices")
  turn_to("pastime-{pastime.name}")
}

pub fn sleep_again() {
  bookmark.start_over()
  @chosen = none
  @nights_slept += 1
  Window.focus("choices")
  turn_to("waking")
}

// A passage may be taller than the space for it, so it's always brought in by its top.
action turn_to(passage: Text) {
  restart if running

  await next_draw()
  Window.scroll_to(passage)
}
