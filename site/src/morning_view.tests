import test_tabs { BrowserTab, css, role, wait }
import ./helpers/albums { earning_all, store_found, store_had }
import ./helpers/playing { bring, chosen, click_all, earn_and_take, offered, standing, wake }
import ./homes { Home }
import ./keepsakes { Keepsake }
import ./morning { way_to_give }

with test_tabs

fn open_pastimes(tab: BrowserTab) -> List<Text> {
  tab.texts(css(".pastimes button:enabled:not(.sleep)"))
}

test "the penny is carried to Kit, and the next night starts with nothing under the pillow" {
  set_time_limit(2m)
  tab = wake()
  earn_and_take(tab, :penny)
  tab.click("Lie still and listen")
  expect standing(tab) == ["29", "43", "66", "84"]
  tab.click("Feel for a switch")
  expect standing(tab) == ["66", "84"]
  tab.click("Feel under the pillow")
  wait(6s)
  expect tab.has_text(role(:status), "The garden room.")
  expect tab.texts(css("#gift"))
    == ["You open your hand, and the penny is still in it. You could give it to Kit."]
  expect open_pastimes(tab) == [
    "Tell Kit the quilt",
    "Go up and have your hair done",
    "Inspect the frogspawn",
    "Give Kit the penny",
  ]

  tab.click("Give Kit the penny")
  expect tab.has_text(css("#pastime-gift"), "you put the penny in Kit’s hand")
  tab.click("Go up and have your hair done")
  expect tab.has_text(css(".earning"), "Josie’s comb is yours to keep")
  expect tab.is_visible(morning_prose.closing(:annex))
    and tab.is_visible("The others will have to keep.")

  tab.click("Sleep, and wake another night")
  expect offered(tab) == ["Col’s penny", "Josie’s comb"] and chosen(tab) == []

  tab.click("Col’s penny")
  bring(tab, :penny)
  expect tab.texts(css(".had:enabled")) == ["Go up and have your hair done", "Give Kit the penny"]
}

test "Mam can have the feather only if it's found, and it's kept if the morning goes on other things" {
  set_time_limit(2m)
  tab = wake()
  earn_and_take(tab, :feather)
  click_all(tab, ["Count the stairs", "Pace to the door"])
  expect standing(tab) == ["7", "43"] and tab.count(css("#stranded")) == 0
  tab.click("Feel for a switch")
  wait(6s)
  expect tab.has_text(role(:status), "Gasworks Terrace.") and open_pastimes(tab).size == 3
  expect tab.count(css("#stranded")) == 1
    and tab.texts(css("#gift")) == [
      "Mam can’t have the feather today. You did not find it under the pillow in the dark, and by daylight there is nothing there.",
    ]

  tab.click("Start another night")
  bring(tab, :feather)
  expect tab.is_enabled("Give Mam the feather")
  tab.click("Hold the pegs in the yard")
  tab.click("Go down and have your hair done")
  expect tab.is_disabled("Give Mam the feather")

  tab.point_at("Sleep, and wake another night", 30, 20)
  tab.double_click("Sleep, and wake another night")
  expect chosen(tab) == ["A heron’s feather"] and tab.count(css(".sensation")) == 0
}

test "a keepsake that's found, but brought to another home, is no gift there" {
  tab = wake()
  earn_and_take(tab, :clip)
  click_all(tab, ["Feel under the pillow", "Count the stairs", "Feel for a switch"])
  wait(6s)
  expect tab.has_text(role(:status), "Larch Avenue.") and open_pastimes(tab).size == 3
  expect tab.count(css("#gift")) == 0 and tab.count(css("#stranded")) == 1
}

test "the new last words end a morning with a gift once all six are given, and no other morning" {
  set_time_limit(4m)
  tab = wake()
  store_found(tab, Home.all)
  store_had(tab, earning_all + Home.all[..4].map(home => (home, Pastime.gift)))
  for (keepsake, first, second, due) in [
    (Keepsake.penny, Pastime.gift, Pastime.outdoors, morning_prose.last_words),
    (Keepsake.clip, Pastime.gift, Pastime.outdoors, morning_prose.last_words_of_giving),
    (Keepsake.salt, Pastime.outdoors, Pastime.gift, morning_prose.last_words_of_giving),
    (Keepsake.note, Pastime.outdoors, Pastime.lingering, morning_prose.last_words),
  ] {
    tab.click(keepsake.title)
    bring(tab, keepsake)
    tab.click(morning_prose.invitation(keepsake.destination, first))
    expect tab.count(css(".last-words")) == 0
    tab.click(morning_prose.invitation(keepsake.destination, second))
    expect tab.texts(css(".last-words")) == [due]
    tab.click("Sleep, and wake another night")
  }
}
