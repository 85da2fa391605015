import test_tabs { BrowserTab, css, wait }
import ./helpers/albums { store_found }
import ./helpers/playing { wake }
import ./morning { way_to }
import ./morning_prose
import ./telling

with test_tabs

// Does all that a player can do without reaching, spending the morning or starting over.
fn fidget(tab: BrowserTab) {
  for tool in ["Chimes", "Start another night", "How the dark answers"] { tab.hover(tool) }
  tab.hover(css("canvas"))
  tab.click("Chimes")
  for _ in 0..tab.count(css("button:enabled")) { tab.press("tab") }
  for tool in ["How the dark answers", "The album"] {
    tab.click(tool)
    tab.press("escape")
    tab.press("escape")
  }

  tab.hide()
  wait(1h)
  tab.show()
  tab.resize(390, 800)
  tab.resize(1280, 800)
  store_found(tab, [:boat])
  wait(1s)
}

fn expect_fidgeting_to_change_nothing(tab: BrowserTab) {
  told = css(".homes li:not(.erased) .title, .sensation, .morning, #choices button:enabled")
  before = tab.texts(told)
  fidget(tab)
  expect tab.texts(told) == before
}

test "no home returns, and nothing is undone, while the player only looks about" {
  set_time_limit(4m)
  tab = wake()
  for reach in way_to(:annex)[..2] {
    tab.click(telling.label(reach))
    expect_fidgeting_to_change_nothing(tab)
  }

  tab.click(telling.label(way_to(:annex)[2]))
  wait(6s)
  for pastime in [Pastime.outdoors, :breakfast] {
    tab.click(morning_prose.invitation(:annex, pastime))
    expect_fidgeting_to_change_nothing(tab)
  }
}
