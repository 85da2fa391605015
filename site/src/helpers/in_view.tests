// Checks what can be seen without scrolling. Each `height` is the window's.
import test_tabs { BrowserTab, css, role, wait }

pub const short_phones = [(375, 553), (320, 568)]

// Phones both ways up, a zoomed laptop, and windows on each side of an edge between two layouts.
pub const windows = [
  (320, 568),
  (375, 553),
  (390, 672),
  (390, 673),
  (568, 320),
  (640, 360),
  (844, 390),
  (832, 544),
  (832, 545),
  (833, 545),
  (768, 1024),
]

// A line of the story on a phone, and the padding that it's read between, in pixels.
const line_height = 21.1
const story_padding = 33.6

pub fn has_room_for_four_lines(tab: BrowserTab) -> Bool {
  tab.bounding_box(css("#story")).height >= 4.0 * line_height + story_padding
}

// For a window that the page fits: the start of this passage, and all that's round the story.
pub fn expect_in_view(tab: BrowserTab, passage: Str, height: Int) {
  expect_start_in_view(tab, passage, height)
  expect_page_to_fit(tab, height)
}

// A passage's heading and whole first line are inside both the story and the window.
pub fn expect_start_in_view(tab: BrowserTab, passage: Str, height: Int) {
  wait(2s)
  story = tab.bounding_box(css("#story"))
  words = tab.bounding_boxes(css("p{passage}, {passage} :is(p, .offer button)"))[0]
  expect max(story.y, 0.0) <= tab.bounding_box(css(passage)).y
  expect words.y + line_height < min(story.y + story.height, F64(height))
}

// The line under the title, the whole picture, the story's box and the choices are in the window.
fn expect_page_to_fit(tab: BrowserTab, height: Int) {
  (status, plans) = (tab.bounding_box(role(:status)), tab.bounding_box(css("canvas")))
  expect 0.0 <= status.y and status.y + status.height <= plans.y + 0.1
  expect plans.height >= 150.0 and plans.y + plans.height <= F64(height)

  (story, choices) = (tab.bounding_box(css("#story")), tab.bounding_box(css("#choices")))
  expect 0.0 <= story.y and story.y + story.height <= choices.y + 0.1
  expect choices.y + choices.height <= F64(height)

  // The smallest sideways phone has never had room for four lines.
  expect has_room_for_four_lines(tab) or height == 320
  expect not tab.overflows_horizontally(css("html, button"))
}

// One of the story's buttons is wholly inside it, and is large enough to tap.
pub fn expect_button_in_story(tab: BrowserTab, label: Str) {
  (story, button) = (tab.bounding_box(css("#story")), tab.bounding_box(label))
  expect story.y <= button.y and button.y + button.height <= story.y + story.height
  expect button.width >= 24.0 and button.height >= 24.0
}
