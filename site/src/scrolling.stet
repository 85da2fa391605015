// Turns the story to a passage.
import browser
import ./bookmark
import ./passages { Passage }

pub fn turn_to_newest() { turn_to(passages.newest(bookmark.so_far)) }

// A passage may be taller than the space for it, so it's always brought in by its top.
pub action turn_to(passage: Passage) {
  restart if running

  await next_draw()
  if not Window.matches_media("(prefers-reduced-motion: reduce)") { await stop_scrolling() }
  Window.scroll_to(passage.id())
}

// Chromium ignores a smooth scroll to where one is already bound, even if a new passage has pushed
// that one off course. It takes two frames to forget one that's been stopped.
fn stop_scrolling() {
  story = document.get_element_by_id("story") else panic("the page always has its story")
  story.scroll_to(top: story.scroll_top, behavior: :instant)
  for _ in 0..2 { _ = await Window.next_frame() }
}
