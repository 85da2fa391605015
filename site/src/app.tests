import test_tabs { css, role, wait }
import ./helpers/playing { click_all, expect_new_night, reach_morning, standing, wake }
import ./homes { Home }
import ./keepsakes
import ./morning { Pastime, way_to }
import ./morning_prose

with test_tabs

test "the night begins with all six homes, and nothing yet felt" {
  tab = wake()
  expect standing(tab) == ["7", "20", "29", "43", "66", "84"]
  expect tab.texts(role(:status)) == ["It could be any of six homes."]
  expect tab.count(css(".sensation")) == 0
}

test "a reach is answered, and says which homes it ruled out and why" {
  tab = wake()
  tab.click("Count the stairs")
  expect tab.has_text(css(".sensation"), "Thirteen, and the ground arrives")
  expect tab.texts(css(".farewell")) == [
    "Not the narrowboat. Four steps went up to the stern and the weather.",
    "Not the garden room. There are four steps to the kitchen, and a rail you did not ask for.",
  ]
  expect standing(tab) == ["7", "20", "43", "66"]
  expect tab.texts(role(:status)) == ["Four homes are still standing."]
}

test "the night that README.md gives as its example plays as shown" {
  set_time_limit(2m)
  tab = wake()
  expect tab.texts(role(:status)) == ["It could be any of six homes."]
  for (words, left, line) in [
    ("Count the stairs", "7 20 43 66", "Four homes are still standing."),
    ("Pace to the door", "7 43", "It is one of two."),
    ("Anselm", "43", "Only one is left."),
  ] {
    tab.click(css("#choices button", text: words))
    expect standing(tab).join(" ") == left and tab.texts(role(:status)) == [line]
  }

  expect tab.texts(css(".sensation")) == [
    telling.prose(:thirteen_stairs), telling.prose(:three_paces), telling.prose(:voice(:anselm)),
  ]
  wait(6s)
  expect tab.texts(role(:status)) == ["Larch Avenue. You are 43, with Anselm and Josie."]
  click_all(tab, ["Make a Roman", "Watch them fetch the bicycle"])
  expect tab.has_text(css(".earning"), "A bicycle clip is yours to keep")
  tab.click("Sleep, and wake another night")
  expect_new_night(tab)
}

test "a double click reaches only once" {
  tab = wake()
  tab.double_click("Breathe in")
  expect tab.count(css(".sensation")) == 1 and tab.is_disabled("Breathe in")
}

test "only one name can be called in a night" {
  tab = wake()
  expect tab.is_enabled("Call Kit")
  tab.click("Call Mam")
  expect standing(tab) == ["20", "29", "43", "66", "84"]
  expect tab.is_disabled("Call Kit") and tab.is_visible("You do not dare call out again.")
}

test "a home that's held in mind is recalled, and says what each reach would find there" {
  tab = wake()
  tab.click("Put a foot down")
  tab.click("Remember The narrowboat")
  expect tab.has_text(css("#recollection"), "The water was an inch from your ear.")
  expect tab.texts(css(".senses small")) == [
    "four, in 2 of 5",
    "three, in 3 of 5",
    "matches, in 1 of 5",
    "the quilt, in 4 of 5",
    "warmth, in 3 of 5",
    "You know: boards",
    "water, in 4 of 5",
    "tar, in 2 of 5",
  ]
  expect tab.texts(css(".names small")) == ["not here", "2 of 5"]
  expect tab.has_text("Call Mam", "not here") and tab.has_text("Call Anselm", "2 of 5")

  tab.click("Remember The narrowboat")
  expect tab.count(css("#recollection")) == 0
  expect tab.texts(css("#choices small")) == ["You know: boards", "not here"]
}

test "holding a home in mind doesn't save it, and once it's lost it can't be held" {
  tab = wake()
  tab.click("Remember The narrowboat")
  tab.click("Breathe in")
  expect standing(tab) == ["7", "20", "43", "84"]
  expect tab.count(css("#recollection")) == 0 and tab.is_disabled("The narrowboat, ruled out")
}

test "the keyboard keeps its place among the choices" {
  tab = wake()
  tab.press_in("Count the stairs", "enter")
  tab.press("tab")
  expect tab.is_focused("Pace to the door")
}

test "the light comes on by itself, a little after only one home is left" {
  tab = wake()
  for reach in way_to(:bakery) { tab.click(telling.label(reach)) }
  wait(5s)
  expect tab.texts(role(:status)) == ["Only one is left."]
  expect tab.count(css("#choices button:enabled")) == 0 and tab.count(css(".morning")) == 0
  wait(1s)
  expect tab.texts(role(:status)) == ["Over the bakery. You are 20, with Bernie."]
  expect tab.has_text(css("#morning"), "You are twenty, and have eleven shillings.")
}

// The status as the light comes on, and who the opening says is there.
table greeting(home: Home) -> (Str, Str) {
  :terrace => ("Gasworks Terrace. You are 7, with Mam and Col.", "“Peg!” shouts Mam")
  :bakery  => ("Over the bakery. You are 20, with Bernie.", "every garment Bernie owns")
  :boat    => ("The narrowboat. You are 29, with Anselm.", "Anselm sits up")
  :avenue  => ("Larch Avenue. You are 43, with Anselm and Josie.", "“Mum,” says Josie")
  :cottage => ("Shingle End. You are 66, with Bosun.", "Bosun, who has no name for you")
  :annex   => ("The garden room. You are 84, with Josie and Kit.", "“Gran,” says Kit")
}

test "each home has its own morning, with time for two things" {
  set_time_limit(4m)
  home = each(Home.all)
  tab = wake()
  reach_morning(tab, home)
  (status, greeter) = greeting(home)
  expect tab.texts(role(:status)) == [status] and tab.has_text(css("#morning"), greeter)

  tab.click(morning_prose.invitation(home, :outdoors))
  expect tab.is_visible("There is time for one more.")
  tab.click(morning_prose.invitation(home, :lingering))
  var due: List<Text> = [morning_prose.opening(home)]
  for pastime in [Pastime.outdoors, :lingering] {
    due.push(morning_prose.passage(home, pastime))
    if keepsakes.earned_by(home, pastime) is some(keepsake) {
      due.push(morning_prose.earning(keepsake))
    }
  }

  expect tab.texts(css(".morning p")) == due + [morning_prose.closing(home)]
  expect tab.is_disabled(morning_prose.invitation(home, :breakfast))
  expect tab.texts(role(:status)) == [status] and standing(tab) == ["{home.age}"]
}

test "starting over halfway through a morning begins a whole new night" {
  tab = wake()
  tab.click("Remember Gasworks Terrace")
  reach_morning(tab, :cottage)
  tab.double_click("Make the coffee his way")
  expect tab.is_visible("There is time for one more.")
  tab.click("Start another night")
  expect_new_night(tab)
}

test "sleep is offered when the morning is over, and a double click on it calls nobody" {
  tab = wake()
  reach_morning(tab, :cottage)
  tab.click("Make the coffee his way")
  expect not tab.is_visible("Sleep, and wake another night")
  tab.click("Take Bosun down to the sea")
  tab.point_at("Sleep, and wake another night", 30, 20)
  tab.double_click("Sleep, and wake another night")
  expect_new_night(tab)
}

test "a home that was held and lost isn't still held on the next night" {
  tab = wake()
  tab.click("Remember The narrowboat")
  tab.click("Breathe in")
  tab.click("Start another night")
  expect_new_night(tab)
}

test "starting another night just before the light comes on calls that morning off" {
  tab = wake()
  for reach in way_to(:boat) { tab.click(telling.label(reach)) }
  wait(5s)
  tab.click("Start another night")
  for reach in way_to(:bakery) { tab.click(telling.label(reach)) }
  wait(3s)
  expect tab.count(css(".morning, .found")) == 0
  wait(3s)
  expect tab.texts(css(".found .title")) == ["Over the bakery"]
}

test "the help gives the rule for ties, and reading it leaves the night as it was" {
  tab = wake()
  tab.click("Feel the covers")
  tab.click("How the dark answers")
  expect tab.has_text(role(:dialog), "In a tie, a voice beats silence.")
  tab.press("escape")
  expect tab.count(role(:dialog)) == 0 and standing(tab) == ["7", "29", "43", "66", "84"]
}

test "clicking about at random breaks nothing" {
  set_time_limit(2m)
  wake().run_random_steps(40)
}

test "the chimes are off until they're asked for, and a night can be played through with them" {
  tab = wake()
  expect tab.attribute("Chimes", "aria-pressed") == "false"
  tab.click("Chimes")
  reach_morning(tab, :avenue)
  expect tab.attribute("Chimes", "aria-pressed") == "true"
    and tab.is_visible(morning_prose.opening(:avenue))
}
