import test_tabs { BrowserTab, css, wait }
import ./helpers/albums { store_found, store_full_album, store_had }
import ./helpers/playing { offered, reach_morning, reload, wake }
import ./morning { way_to }
import ./morning_prose
import ./telling

with test_tabs

test "each morning that's found is counted once, and is still there after a reload" {
  set_time_limit(2m)
  tab = wake()
  expect tab.count(css(".tally, .found")) == 0
  for home in [Home.cottage, :boat, :cottage] {
    reach_morning(tab, home)
    tab.click("Start another night")
  }

  reload(tab)
  expect tab.texts(css(".tally")) == ["2 of 6 mornings"]
  expect tab.texts(css(".found .title")) == ["The narrowboat", "Shingle End"]
}

test "the last words come at the end of the sixth morning, and not the fifth" {
  set_time_limit(2m)
  tab = wake()
  store_found(tab, [:terrace, :bakery, :boat, :avenue])
  for home in [Home.annex, :cottage] {
    reach_morning(tab, home)
    tab.click(morning_prose.invitation(home, :breakfast))
    expect not tab.is_visible(morning_prose.last_words)
    tab.click(morning_prose.invitation(home, :outdoors))
    expect tab.is_visible(morning_prose.last_words) == (home == :cottage)
    tab.click("Sleep, and wake another night")
  }
}

test "the light still comes on if what's saved is damaged, and nothing more can be saved" {
  tab = wake()
  tab.store(:local, "mornings", "[castle")
  tab.set_storage_full(true)
  reach_morning(tab, :boat)
  expect tab.is_visible(morning_prose.opening(:boat))
}

test "two tabs that are in the dark together each have their own night, and both mornings are kept" {
  set_time_limit(2m)
  (one, other) = (wake(), wake())
  for index in 0..3 {
    one.click(telling.label(way_to(:boat)[index]))
    other.click(telling.label(way_to(:cottage)[index]))
  }

  wait(6s)
  expect one.texts(css(".homes li:not(.erased) .title")) == ["The narrowboat"]
  expect other.texts(css(".homes li:not(.erased) .title")) == ["Shingle End"]
  for tab in [one, other] {
    expect tab.texts(css(".found .title")) == ["The narrowboat", "Shingle End"]
  }
}

// A browser has no lock on its storage, so the later of two saves that start together wins.
test "a morning isn't lost when another tab, saving at the same instant, writes over it" {
  tab = wake()
  reach_morning(tab, :boat)
  store_found(tab, [:cottage])
  reload(tab)
  expect tab.texts(css(".found .title")) == ["The narrowboat", "Shingle End"]
}

test "whatever album another tab saves, its mornings and those found in this tab are all kept" {
  set_time_limit(4m)
  found_by_us = [Home.bakery, :cottage]
  tab = wake()
  for home in found_by_us {
    reach_morning(tab, home)
    tab.click("Start another night")
  }

  for bits in 0..64 {
    theirs = Home.all.filter(home => (bits >> Int(home)) & 1 == 1)
    store_found(tab, theirs)
    kept =
      json.decode<FoundMornings>(tab.stored(:local, "mornings") else panic("one was just saved"))
    expect kept.mornings.sorted_by(home => home.age)
      == Home.all.filter(home => theirs.has(home) or found_by_us.has(home))
  }
}

test "an album that's been cleared stays cleared, though a tab that found a morning is open" {
  tab = wake()
  reach_morning(tab, :boat)
  expect tab.count(css(".found")) == 1
  tab.store(:local, "mornings", none)
  expect tab.count(css(".found")) == 0 and tab.stored(:local, "mornings") is none
}

fn stored_had(tab: BrowserTab) -> List<(Home, Pastime)> {
  kept = json.decode<Occasions>(tab.stored(:local, "pastimes") else panic("none are saved"))
  kept.had.map(one => (one.home, one.pastime))
}

test "the story says what a pastime has earned, and its button stays marked on later mornings" {
  set_time_limit(2m)
  tab = wake()
  reach_morning(tab, :terrace)
  tab.click("Hold the pegs in the yard")
  expect tab.count(css(".earning")) == 0
  tab.click("Melt a hole in the frost with Col")
  expect tab.texts(css(".earning")) == [
    "Col’s penny is yours to keep, and can go under your pillow another night. For Kit, at 84. Lies in 7 and 84.",
  ]

  other = wake()
  reach_morning(other, :terrace)
  expect other.texts(css(".pastimes .had:enabled"))
    == ["Melt a hole in the frost with Col", "Hold the pegs in the yard"]
  expect other.attribute("Hold the pegs in the yard", "aria-description") == "You have had this."
  expect other.attribute("Go down and have your hair done", "aria-description") is none

  other.click("Start another night")
  reach_morning(other, :boat)
  expect other.count(css(".had")) == 0
}

test "two tabs that spend their mornings together keep each other's pastimes" {
  set_time_limit(2m)
  (one, other) = (wake(), wake())
  reach_morning(one, :boat)
  reach_morning(other, :cottage)
  one.click("Go up on the stern")
  other.click("Make the coffee his way")
  expect stored_had(one) == [(:boat, :outdoors), (:cottage, :breakfast)]

  // A third saves at the same instant, and writes over both.
  store_had(one, [(:annex, :gift)])
  wait(1s)
  expect stored_had(one).sorted_by(((home, _)) => home.age)
    == [(:boat, :outdoors), (:cottage, :breakfast), (:annex, :gift)]

  one.store(:local, "pastimes", none)
  wait(1s)
  expect one.count(css(".had")) == 0 and one.stored(:local, "pastimes") is none
}

test "a morning that a tab saved before there were keepsakes has its pastimes marked" {
  tab = wake()
  store_found(tab, [:boat, :terrace])
  tab.store(
    :session,
    "night",
    `{"reaches":[{"sense":"stairs"},{"sense":"paces"},{"sense":"switch"}],"is_light":true,"pastimes":["lingering"],"is_recalling":false}`,
  )
  reload(tab)
  expect tab.texts(css(".had")) == ["Melt a hole in the frost with Col"]
  expect stored_had(tab) == [(:terrace, :lingering)]
}

test "if either the mornings or the pastimes are damaged, the others are still there" {
  (damaged, mornings_found, keepsakes_offered) = each(("mornings", 0, 6), ("pastimes", 6, 0))
  tab = wake()
  store_full_album(tab)
  tab.store(:local, damaged, "[castle")
  reload(tab)
  tab.click("Remember Larch Avenue")
  expect tab.count(css(".found")) == mornings_found and offered(tab).size == keepsakes_offered
  expect tab.is_visible("6 of 6 mornings") == (mornings_found == 6)
  expect tab.is_visible("Find the way there") == (mornings_found == 6)
}
