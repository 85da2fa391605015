// Opens the page, plays it, and reads back what it shows.
import test_tabs { BrowserTab, css, open_blank_tab, wait }
import ../homes { Home }
import ../keepsakes { Keepsake }
import ../morning { way_to, way_to_give }
import ../telling
import ./albums { earning_all, store_had }

// Opens the page in a new tab, and saves nothing. A still one asks for reduced motion.
pub fn wake(
  window: (Int, Int)? = none,
  is_still: Bool = false,
  has_touch: Bool = false,
) -> BrowserTab {
  tab = open_blank_tab()
  if has_touch { tab.add_touch_screen() }
  if window is some((width, height)) { tab.resize(width, height) }
  tab.set_reduced_motion(is_still)
  tab.visit("/")

  // Every frame has to be painted, so a test's waits are only quick if there are few.
  tab.set_frame_rate(1)
  tab
}

pub fn reload(tab: BrowserTab) {
  tab.reload()
  tab.set_frame_rate(1)
}

pub fn click_all(tab: BrowserTab, labels: [Str]) {
  for label in labels { tab.click(label) }
}

// Makes this the only keepsake that's been earned, and puts it under the pillow.
pub fn earn_and_take(tab: BrowserTab, keepsake: Keepsake) {
  store_had(tab, [earning_all[Int(keepsake)]])
  tab.click(keepsake.title)
}

pub fn reach_morning(tab: BrowserTab, home: Home) {
  for reach in way_to(home) { tab.click(telling.label(reach)) }
  wait(6s)
}

// Finds the keepsake that's under the pillow, and wakes in the home that it's for.
pub fn bring(tab: BrowserTab, keepsake: Keepsake) {
  for reach in way_to_give(keepsake) { tab.click(telling.label(reach)) }
  wait(6s)
}

pub fn standing(tab: BrowserTab) -> List<Text> { tab.texts(css(".homes li:not(.erased) .age")) }

pub fn offered(tab: BrowserTab) -> List<Text> { tab.texts(css("#keepsakes button span")) }

pub fn chosen(tab: BrowserTab) -> List<Text> {
  tab.texts(css("#keepsakes [aria-pressed=true] span"))
}

pub fn pillow_hint(tab: BrowserTab) -> Text? {
  tab.attribute("Feel under the pillow", "aria-description")
}

pub fn expect_new_night(tab: BrowserTab) {
  wait(10s)
  expect standing(tab).size == 6 and tab.count(css("#choices button:enabled:not(.to-offer)")) == 14
  expect tab.count(css(".sensation, .morning, #recollection")) == 0
}
