import test_tabs { BrowserTab, css, role, wait }
import ./helpers/albums { store_found, store_had }
import ./helpers/playing { offered, reach_morning, reload, standing, wake }

with test_tabs

// Unfolds every entry, and reads all the passages that the album has.
fn kept_passages(tab: BrowserTab) -> List<Text> {
  for title in tab.texts(css("#album summary")) { tab.click(css("#album summary", text: title)) }

  expect tab.count(css("#album p")) == tab.count(css("#album summary"))
  tab.texts(css("#album p"))
}

test "the album has the passages that have been had, by day or night, and hides the others" {
  set_time_limit(2m)
  tab = wake()
  reach_morning(tab, :terrace)
  tab.click("Melt a hole in the frost with Col")
  tab.click("Hold the pegs in the yard")
  for one in [tab, wake()] {
    one.click("The album")
    expect one.texts(css("#album-terrace h3, #album-terrace li")) == [
      "Gasworks Terrace, at 7 Found",
      "Melt a hole in the frost with Col Col’s penny is yours. For Kit, at 84. Lies in 7 and 84.",
      "Go down and have your hair done Not yet",
      "Hold the pegs in the yard",
      "Give Mam the feather Not yet",
    ]
    expect kept_passages(one)
      == [morning_prose.passage(:terrace, :lingering), morning_prose.passage(:terrace, :outdoors)]
    one.click("Close")
    expect one.count(role(:dialog)) == 0 and one.is_focused("The album")
  }

  expect tab.is_visible(morning_prose.closing(:terrace))
}

test "each pastime and gift that another tab has had shows in the open album, under its own home" {
  set_time_limit(4m)
  home = each(Home.all)
  tab = wake()
  tab.click("The album")
  for pastime in Pastime.all {
    store_had(tab, [(home, pastime)])
    expect tab.texts(css("#album-{home.name} summary")) == [morning_prose.invitation(home, pastime)]
    expect kept_passages(tab) == [morning_prose.passage(home, pastime)]
  }
}

test "saves from before there were keepsakes open, with their mornings found, no pastime had and no keepsake earned" {
  tab = wake()
  store_found(tab, [:boat, :cottage])
  tab.store(
    :session,
    "night",
    `{"reaches":[{"sense":"stairs"},{"call":"mam"}],"is_light":false,"pastimes":[],"is_recalling":false}`,
  )
  reload(tab)
  expect standing(tab) == ["20", "43", "66"] and tab.is_visible("You do not dare call out again.")
  expect tab.texts(css(".tally")) == ["2 of 6 mornings"]

  tab.click("The album")
  expect tab.texts(css("#album h3")).filter(title => title.ends_with(" Found"))
    == ["The narrowboat, at 29 Found", "Shingle End, at 66 Found"]
  expect kept_passages(tab) == [] and tab.count(css("#album .unhad")) == 24
  expect tab.texts(css("#album li")).filter(entry => entry.contains("to be had")) == [
    "Melt a hole in the frost with Col Not yet Col’s penny is to be had here.",
    "Go down and beg the burnt rolls Not yet The BURNT note is to be had here.",
    "Go up on the stern Not yet A heron’s feather is to be had here.",
    "Watch them fetch the bicycle Not yet A bicycle clip is to be had here.",
    "Make the coffee his way Not yet A twist of salt is to be had here.",
    "Go up and have your hair done Not yet Josie’s comb is to be had here.",
  ]

  tab.press("escape")
  expect standing(tab) == ["20", "43", "66"]
  tab.click("Start another night")
  wait(1s)
  expect offered(tab) == []
}

test "on a short phone, the album fits the window, and can be closed from its far end" {
  tab = wake(window: (320, 568), is_still: true)
  store_had(tab, [(:annex, :gift)])
  tab.click("The album")
  expect kept_passages(tab) == [morning_prose.passage(:annex, :gift)]
  (sheet, close) = (tab.bounding_box(role(:dialog)), tab.bounding_box("Close"))
  expect 0.0 <= sheet.y <= close.y and sheet.y + sheet.height <= 568.0
  expect not tab.overflows_horizontally(css("html, dialog"))
}
