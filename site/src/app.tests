import test_tabs { BrowserTab, css, open_tab, role }

with test_tabs

fn standing(tab: BrowserTab) -> List<Text> { tab.texts(css(".homes li:not(.erased) .age")) }

test "the night begins with all six homes, and nothing yet felt" {
  tab = open_tab("/")
  expect standing(tab) == ["7", "20", "29", "43", "66", "84"]
  expect tab.texts(role(:status)) == ["It could be any of six homes."]
  expect tab.count(css(".sensation")) == 0
}

test "a reach is answered, and says which homes it ruled out and why" {
  tab = open_tab("/")
  tab.click("Count the stairs")
  expect tab.has_text(css(".sensation"), "Thirteen, and the ground arrives")
  expect tab.texts(css(".farewell")) == [
    "Not the narrowboat. Four steps went up to the stern and the weather.",
    "Not the garden room. There are four steps to the kitchen, and a rail you did not ask for.",
  ]
  expect standing(tab) == ["7", "20", "43", "66"]
  expect tab.texts(role(:status)) == ["Four homes are still standing."]
}

test "a double click reaches only once" {
  tab = open_tab("/")
  tab.double_click("Breathe in")
  expect tab.count(css(".sensation")) == 1 and tab.is_disabled("Breathe in")
}

test "only one name can be called in a night" {
  tab = open_tab("/")
  expect tab.is_enabled("Call Kit")
  tab.click("Call Mam")
  expect standing(tab) == ["20", "29", "43", "66", "84"]
  expect tab.is_disabled("Call Kit") and tab.is_visible("You do not dare call out again.")
}

test "a home that's held in mind is recalled, and says what each reach would find there" {
  tab = open_tab("/")
  tab.click("Put a foot down")
  tab.click("Remember The narrowboat")
  expect tab.has_text(css("#recollection"), "The water was an inch from your ear.")
  expect tab.texts(css(".senses small")) == [
    "four, in 2 of 5",
    "three, in 3 of 5",
    "matches, in 1 of 5",
    "the quilt, in 4 of 5",
    "warmth, in 3 of 5",
    "You know: boards",
    "water, in 4 of 5",
    "tar, in 2 of 5",
  ]
  expect tab.texts(css(".names small")) == ["2 of 5"]
  expect tab.has_text("Call Anselm", "2 of 5")

  tab.click("Remember The narrowboat")
  expect tab.count(css("#recollection")) == 0
  expect tab.texts(css("#choices small")) == ["You know: boards"]
}

test "holding a home in mind doesn't save it, and once it's lost it can't be held" {
  tab = open_tab("/")
  tab.click("Remember The narrowboat")
  tab.click("Breathe in")
  expect standing(tab) == ["7", "20", "43", "84"]
  expect tab.count(css("#recollection")) == 0 and tab.is_disabled("The narrowboat, ruled out")
}

test "the keyboard keeps its place among the choices" {
  tab = open_tab("/")
  tab.press_in("Count the stairs", "enter")
  tab.press("tab")
  expect tab.is_focused("Pace to the door")
}
