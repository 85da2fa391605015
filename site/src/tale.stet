// The state of the tale, and everything that the player can do to it.
import ./homes { Home, Reach }
import ./night { Night }

pub var tonight = Night()

// The home that the player is holding in mind. It has no say in the tale's answers.
pub live held = if @chosen is some(home) and @tonight.possible.has(home) { @chosen } else { none }
var chosen: Home? = none

pub fn dare(reach: Reach) {
  if not @tonight.dare(reach) { return }

  // The button that was pressed is now disabled, and can't keep the focus.
  Window.focus("choices")
  turn_to("step-{@tonight.steps.size - 1}")
}

// Holds a home in mind, or lets go of it if it's held already.
pub fn hold(home: Home) {
  @chosen = if @chosen == home { none } else { home }
  if @chosen is not none { turn_to("recollection") }
}

action turn_to(passage: Text) {
  restart if running

  await next_draw()
  Window.scroll_into_view(passage)
}
