// Brings the light on by itself, a little after only one home is left.
import ./album
import ./bookmark
import ./chimes
import ./scrolling { turn_to_newest }
import ./sitting
import ./tale

// This leaves time to read the last answer, and to watch the last plan go.
const wait_after_a_reach = 6s

// After a reload, Back or Forward, that plan has gone already.
const wait_after_a_return = 3s

task bring_the_light {
  run while tale.tonight.settled() is not none and tale.today is none
  restart on sitting.number

  await sleep(if sitting.has_reached { wait_after_a_reach } else { wait_after_a_return })
  bookmark.turn_on_light()
  dawn = tale.today else panic("this task only runs once the night is settled")
  turn_to_newest()
  chimes.ring_in_morning(dawn.home)
  album.add_morning(dawn.home)
}
