import test_tabs { css }
import ./app { reach_morning, wake }
import ./mornings

with test_tabs

test "each morning that's found is counted once, and is still there after a reload" {
  set_time_limit(2m)
  tab = wake()
  expect tab.count(css(".tally, .found")) == 0
  for home in [Home.cottage, :boat, :cottage] {
    reach_morning(tab, home)
    tab.click("Start another night")
  }

  tab.reload()
  expect tab.texts(css(".tally")) == ["2 of 6 mornings"]
  expect tab.texts(css(".found .title")) == ["The narrowboat", "Shingle End"]
}

test "the last words come at the end of the sixth morning, and not the fifth" {
  set_time_limit(2m)
  tab = wake()
  tab.store(:local, "mornings", `{"mornings":["terrace","bakery","boat","avenue"]}`)
  for home in [Home.annex, :cottage] {
    reach_morning(tab, home)
    tab.click(mornings.invitation(home, :breakfast))
    expect not tab.is_visible(mornings.last_words)
    tab.click(mornings.invitation(home, :outdoors))
    expect tab.is_visible(mornings.last_words) == (home == :cottage)
    tab.click("Sleep, and wake another night")
  }
}

test "the light still comes on if what's saved is damaged, and nothing more can be saved" {
  tab = wake()
  tab.store(:local, "mornings", "[castle")
  tab.set_storage_full(true)
  reach_morning(tab, :boat)
  expect tab.is_visible(mornings.opening(:boat))
}
