import test_tabs { BrowserTab, css, role, wait }
import ./helpers/albums { earning_all, store_full_album, store_had }
import ./helpers/in_view { expect_button_in_story, expect_in_view, short_phones, windows }
import ./helpers/playing {
  chosen, click_all, earn_and_take, offered, pillow_hint, reach_morning, standing, wake,
}
import ./keepsakes { Keepsake }
import ./morning { Pastime, way_to_give }
import ./morning_prose
import ./telling

with test_tabs

fn notices(tab: BrowserTab) -> List<Text> {
  tab.texts(css("#story p, #choices p")).filter(line => line.contains("can’t reach"))
}

test "nothing is offered until it's earned, and then it's offered in every tab, but not chosen" {
  set_time_limit(2m)
  tab = wake()
  expect tab.count(css("#keepsakes, .to-offer")) == 0
  reach_morning(tab, :terrace)
  tab.click("Melt a hole in the frost with Col")
  tab.click("Hold the pegs in the yard")
  expect tab.texts(css(".had"))
    == ["Melt a hole in the frost with Col", "Hold the pegs in the yard"]
  tab.click("Sleep, and wake another night")
  for one in [tab, wake()] {
    expect one.texts(css("#keepsakes button")) == ["Col’s penny For Kit, at 84. Lies in 7 and 84."]
    expect one.attribute("Col’s penny", "aria-description") == "For Kit, at 84. Lies in 7 and 84."
    expect chosen(one) == [] and one.count(css(".names button:enabled")) == 6
    expect one.count(css(".pillow")) == 0
  }
}

test "a keepsake can be changed or taken out until the first reach, and a fresh tab has none" {
  set_time_limit(2m)
  tab = wake()
  store_had(tab, earning_all)
  for (title, due) in [
    ("A twist of salt", 1), ("Josie’s comb", 1), ("Josie’s comb", 0), ("Col’s penny", 1),
  ] {
    tab.click(title)
    expect chosen(tab) == List.filled(due, "{title}")
    expect tab.count(css(".pillow button")) == due
      and tab.count(css(".names button")) == 6 - 6 * due
  }

  expect chosen(wake()) == []
  tab.click("Pace to the door")
  expect tab.count(css("#keepsakes, .to-offer, .names")) == 0
  expect tab.texts(css("#bedtime, #calling")) == [
    "Col’s penny went under the pillow. For Kit, at 84. Lies in 7 and 84.",
    "The penny is for Kit, at 84.",
  ]
}

test "the penny is lost by feeling for it too soon, or too late" {
  set_time_limit(2m)
  notice: List<Text> = [
    "The penny can’t reach Kit tonight. It will keep for another night.",
    "The penny can’t reach Kit tonight.",
  ]
  tab = wake()
  earn_and_take(tab, :penny)
  tab.click("Remember The garden room")
  expect pillow_hint(tab) == "it’s there, in 2 of 6" and notices(tab) == []
  tab.click("Feel under the pillow")
  expect tab.has_text(css(".sensation"), "No penny.") and tab.count(css(".farewell")) == 2
  expect standing(tab) == ["20", "29", "43", "66"] and notices(tab) == notice
  expect pillow_hint(tab) == "You know: it isn’t there"

  tab.click("Start another night")
  expect chosen(tab) == ["Col’s penny"]
  tab.click("Pace to the door")
  expect standing(tab) == ["7", "29", "43", "84"] and notices(tab) == []
  tab.click("Feel for a switch")
  expect standing(tab) == ["7", "84"] and notices(tab) == notice
  expect tab.is_disabled("Feel under the pillow")
  expect tab.texts(css(".pillow small")) == ["It’s too late to find it tonight"]

  tab.click("Count the stairs")
  wait(6s)
  expect tab.has_text(role(:status), "Gasworks Terrace.")
  expect tab.count(css(".pastimes button:enabled")) == 3
}

test "the page says at once that the clip can't reach Bosun, although Shingle End stands" {
  set_time_limit(2m)
  tab = wake()
  earn_and_take(tab, :clip)
  tab.click("Feel under the pillow")
  expect tab.has_text(css(".sensation"), "It is there: the clip")
    and standing(tab) == ["29", "43", "66"]
  expect tab.is_visible("The clip can’t reach Bosun tonight.")
  expect pillow_hint(tab) == "You know: it’s there"

  tab.click("Start another night")
  for label in ["Feel for a switch", "Reach across the bed", "Feel under the pillow"] {
    tab.click(label)
    expect notices(tab) == []
  }

  wait(6s)
  expect tab.has_text(role(:status), "Shingle End.") and tab.is_enabled("Give Bosun the clip")
}

test "the clip that goes round your wrist at night is still there in the morning" {
  set_time_limit(2m)
  tab = wake()
  earn_and_take(tab, :clip)
  click_all(tab, ["Feel for a switch", "Reach across the bed", "Feel under the pillow"])
  wait(6s)
  expect tab.has_text(css("#step-2"), "You put it round your wrist")
  expect tab.has_text(css("#gift"), "still round your wrist")
  tab.click("Give Bosun the clip")
  expect tab.is_visible(morning_prose.passage(:cottage, :gift))
}

test "a keepsake that's under the pillow when the album is cleared can still be taken out" {
  tab = wake()
  earn_and_take(tab, :salt)
  tab.store(:local, "pastimes", none)
  tab.click("A twist of salt")
  expect offered(tab) == [] and tab.is_enabled("Call Mam")
}

test "on a short phone, each of the six keepsakes can be chosen by touch and by keyboard" {
  set_time_limit(8m)
  (width, height) = each(short_phones)
  tab = wake(window: (width, height), is_still: true, has_touch: true)
  store_had(tab, earning_all)
  expect_in_view(tab, "#waking", height)
  tab.tap("Take a keepsake")
  expect_in_view(tab, "#keepsakes", height)
  for keepsake in Keepsake.all {
    tab.tap(keepsake.title)
    expect chosen(tab) == [keepsake.title]
    wait(1s)
  }

  tab.press_in("Change keepsake", "enter")
  expect_in_view(tab, "#keepsakes", height)
  for keepsake in Keepsake.all {
    tab.press("tab")
    tab.press("enter")
    expect tab.is_focused(keepsake.title) and chosen(tab) == [keepsake.title]
    expect_button_in_story(tab, keepsake.title)
  }
}

fn expect_errand_in_view(keepsake: Keepsake, width: Int, height: Int) {
  home = keepsake.destination
  tab = wake(window: (width, height), is_still: true, has_touch: true)
  store_had(tab, earning_all)
  tab.click(keepsake.title)
  tab.click("Remember {home.title}")
  expect_in_view(tab, "#recollection", height)
  for index, reach in way_to_give(keepsake) {
    tab.click(telling.label(reach))
    expect_in_view(tab, "#step-{index}", height)
  }

  wait(4s)
  expect_in_view(tab, "#morning", height)
  for pastime in [Pastime.gift, :breakfast] {
    tab.click(morning_prose.invitation(home, pastime))
    expect_in_view(tab, "#pastime-{pastime.name}", height)
  }

  tab.click("Sleep, and wake another night")
  expect_in_view(tab, "#waking", height)

  // This strands the penny, the feather and the clip.
  tab.click(keepsake.title)
  tab.click("Feel under the pillow")
  expect_in_view(tab, "#step-0", height)
}

test "on a short phone, each keepsake's night, gift and ending leave everything in view" {
  set_time_limit(8m)
  (width, height) = each(short_phones)
  expect_errand_in_view(each(Keepsake.all), width, height)
}

test "in a window of any shape, a night with a keepsake and its gift leave everything in view" {
  set_time_limit(8m)
  (width, height) = each(windows)
  expect_errand_in_view(:note, width, height)
}

test "the line above the pillow follows the comb, from under the pillow to the bakery" {
  set_time_limit(2m)
  tab = wake()
  store_full_album(tab)
  tab.click("Josie’s comb")
  expect tab.texts(css("#calling")) == ["The comb is under the pillow."]
  tab.click("Feel under the pillow")
  expect standing(tab) == ["7", "20", "84"]
  expect tab.texts(css("#calling")) == ["You have the comb, for Bernie, at 20."]
  tab.click("Reach across the bed")
  expect standing(tab) == ["20", "84"]
  tab.click("Count the stairs")
  wait(6s)
  expect tab.has_text(role(:status), "Over the bakery.")
  expect tab.texts(css("#gift"))
    == ["You open your hand, and the comb is still in it. You could give it to Bernie."]
}
