import random
import test_tabs { BrowserTab, css, role, wait }
import ./helpers/albums { earning_all, store_found, store_full_album, store_had }
import ./helpers/in_view { expect_in_view }
import ./helpers/playing {
  chosen, click_all, earn_and_take, expect_new_night, offered, pillow_hint, reach_morning, reload,
  standing, wake,
}
import ./morning_prose
import ./telling

with test_tabs

test "a reload keeps the answers, the homes, the held home and the call" {
  tab = wake()
  click_all(tab, ["Count the stairs", "Call Mam", "Remember Shingle End"])
  reload(tab)
  expect tab.texts(css(".sensation"))
    == [telling.prose(:thirteen_stairs), telling.prose(:silence(:mam))]
  expect standing(tab) == ["20", "43", "66"]
  expect tab.texts(css(".homes [aria-pressed=true] .title")) == ["Shingle End"]
  expect tab.texts(css(".names button:disabled"))
    == ["Mam not here", "Bernie", "Anselm", "Josie", "Bosun", "Kit not here"]
}

test "a reload before the light still brings it, and one after it keeps the morning" {
  set_time_limit(2m)
  tab = wake()
  click_all(tab, ["Count the stairs", "Pace to the door", "Call Anselm"])
  reload(tab)
  expect tab.texts(role(:status)) == ["Only one is left."]
  wait(5s)
  expect tab.texts(role(:status)) == ["Larch Avenue. You are 43, with Anselm and Josie."]
  expect tab.texts(css(".found .title")) == ["Larch Avenue"]

  tab.click("Make a Roman")
  reload(tab)
  expect tab.texts(css(".morning p"))
    == [morning_prose.opening(:avenue), morning_prose.passage(:avenue, :lingering)]
  expect tab.is_visible("There is time for one more.") and tab.is_disabled("Make a Roman")
  tab.click("Try Anselm’s loaf")
  expect tab.is_visible(morning_prose.closing(:avenue))
}

test "the light doesn't come on a second time in a morning that's been reloaded" {
  tab = wake()
  reach_morning(tab, :boat)
  tab.store(:local, "mornings", none)
  reload(tab)
  wait(10s)
  expect tab.is_visible(morning_prose.opening(:boat)) and tab.count(css(".found")) == 0
}

test "each tab has its own night, and a new tab starts a new one" {
  one = wake()
  one.click("Count the stairs")
  other = wake()
  expect standing(other).size == 6
  other.click("Breathe in")
  for tab in [one, other] { reload(tab) }

  expect standing(one) == ["7", "20", "43", "66"] and standing(other) == ["7", "20", "43", "84"]

  one.click("Start another night")
  for tab in [one, other] { reload(tab) }

  expect standing(one).size == 6 and standing(other) == ["7", "20", "43", "84"]
}

test "after either button that starts another night, a reload doesn't bring the old one back" {
  set_time_limit(4m)
  button = each("Start another night", "Sleep, and wake another night")
  tab = wake()
  reach_morning(tab, :cottage)
  tab.click("Make the coffee his way")
  tab.click("Take Bosun down to the sea")
  tab.set_storage_full(each(false, true))
  tab.click(button)
  reload(tab)
  expect_new_night(tab)
}

// The saved form is written out here, so that a change to it shows.
fn saved_as(reaches: Str, pastimes: Str = "") -> Text {
  `{"reaches":[`
    + reaches
    + `],"is_light":false,"pastimes":[`
    + pastimes
    + `],"is_recalling":false}`
}

test "a saved night that's unreadable or impossible gives way to a new one, and the album stays" {
  set_time_limit(4m)
  tab = wake()
  store_found(tab, [:boat, :cottage])
  for damaged in [
    "[castle",
    "",
    saved_as(`{"sense":"taste"}`),
    saved_as(`{"call":"mam"},{"call":"bernie"}`),
    saved_as(`{"sense":"stairs"}`, pastimes: `"lingering"`),
  ] {
    tab.click("Count the stairs")
    expect tab.stored(:session, key) == saved_as(`{"sense":"stairs"}`)
    tab.store(:session, key, damaged)
    reload(tab)
    expect_new_night(tab)
    expect tab.texts(css(".tally")) == ["2 of 6 mornings"]
  }
}

test "if the browser stops saving, the page plays on, and a reload doesn't go back a step" {
  tab = wake()
  tab.click("Count the stairs")
  tab.set_storage_full(true)
  tab.click("Call Mam")
  expect standing(tab) == ["20", "43", "66"]
  reload(tab)
  expect_new_night(tab)
  reach_morning(tab, :boat)
  expect tab.is_visible(morning_prose.opening(:boat))
}

test "wherever random play has got to, a reload shows the same page" {
  set_time_limit(4m)
  tab = wake()
  var rng = random.new(each(1..=3))
  for _ in 0..12 {
    buttons = tab.texts(css("#choices button:enabled, .homes button:enabled"))
    tab.click(
      css("#choices button:enabled, .homes button:enabled", text: buttons[rng.below(buttons.size)])
    )
    wait(6s)
    before = tab.screen()
    reload(tab)
    expect tab.screen() == before
  }
}

test "on a short phone, a reload opens at the newest passage" {
  set_time_limit(2m)
  tab = wake(window: (375, 553), is_still: true)
  for (label, newest) in [
    ("Count the stairs", "#step-0"),
    ("Remember Larch Avenue", "#recollection"),
    ("Pace to the door", "#step-1"),
    ("Call Anselm", "#step-2"),
  ] {
    tab.click(label)
    reload(tab)
    expect_in_view(tab, newest, 553)
  }

  wait(4s)
  tab.click("Make a Roman")
  reload(tab)
  expect_in_view(tab, "#pastime-lingering", 553)
}

test "a saved keepsake comes back only if it has been earned" {
  saved = json.encode(Story(keepsake: :salt).moves())
  expect story_in(saved, [:penny, :salt]).tonight.keepsake == :salt
  expect story_in(saved, [:penny]).tonight.keepsake is none
}

test "a reload keeps the keepsake, its finding and its gift" {
  set_time_limit(2m)
  tab = wake()
  earn_and_take(tab, :salt)
  reload(tab)
  expect chosen(tab) == ["A twist of salt"]
  tab.click("Feel under the pillow")
  reload(tab)
  expect standing(tab) == ["29", "66", "84"]
    and tab.is_visible("You have the salt, for Anselm, at 29.")
  expect offered(tab) == [] and tab.count(css(".names")) == 0

  tab.click("Count the stairs")
  expect standing(tab) == ["29", "84"]
  tab.click("Feel for a switch")
  wait(6s)
  tab.click("Give Anselm the salt")
  reload(tab)
  expect tab.is_visible(morning_prose.passage(:boat, :gift))
    and tab.is_visible("There is time for one more.")
  expect tab.is_disabled("Give Anselm the salt")

  tab.click("Start another night")
  reload(tab)
  expect offered(tab) == ["A twist of salt"] and chosen(tab) == []
}

test "a saved call with a keepsake, or a gift that wasn't found, gives a new night, and the album stays" {
  set_time_limit(4m)
  tab = wake()
  store_found(tab, [:boat, :cottage])
  store_had(tab, [earning_all[2], earning_all[4]])
  had = tab.stored(:local, "pastimes")
  carrying = `{"keepsake":"feather","reaches":[{"sense":"stairs"}],"is_light":false,"pastimes":[],"is_recalling":false}`
  unfound = `{"keepsake":"feather","reaches":[{"sense":"stairs"},{"sense":"paces"},{"sense":"switch"}],"is_light":true,"pastimes":["lingering"],"is_recalling":false}`
  for damaged in [
    carrying.replace(`{"sense":"stairs"}`, `{"call":"mam"}`),
    carrying.replace("feather", "penny"),
    unfound.replace("lingering", "gift"),
  ] {
    tab.store(:session, key, damaged)
    reload(tab)
    expect tab.count(css(".sensation, .morning")) == 0 and standing(tab).size == 6
    expect offered(tab) == ["A heron’s feather", "A twist of salt"] and chosen(tab) == []
    expect tab.texts(css(".tally")) == ["2 of 6 mornings"] and tab.stored(:local, "pastimes") == had
  }

  // Each was one word from a save that opens.
  for (whole, answers) in [(carrying, 1), (unfound, 3)] {
    tab.store(:session, key, whole)
    reload(tab)
    expect tab.count(css(".sensation")) == answers
  }
}

test "a reload before the first reach keeps both the held home and the keepsake" {
  tab = wake()
  store_full_album(tab)
  click_all(tab, ["Remember Larch Avenue", "Col’s penny"])
  reload(tab)
  expect tab.texts(css(".homes [aria-pressed=true] .title")) == ["Larch Avenue"]
  expect chosen(tab) == ["Col’s penny"] and pillow_hint(tab) == "it isn’t there, in 4 of 6"
  expect tab.count(css(".way")) == 0
  expect tab.stored(:session, "night")
    == `{"reaches":[],"is_light":false,"pastimes":[],"held":"avenue","is_recalling":true,"keepsake":"penny"}`

  tab.click("Col’s penny")
  expect tab.is_visible("Find the way there")
  expect tab.texts(css(".names button"))
    == ["Mam", "Bernie", "Anselm 2 of 6", "Josie 2 of 6", "Bosun", "Kit"]
}
