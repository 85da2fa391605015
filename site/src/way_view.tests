import test_tabs { BrowserTab, css, role, wait }
import ./helpers/albums { store_found, store_full_album }
import ./helpers/in_view { expect_button_in_story, expect_in_view, short_phones, windows }
import ./helpers/playing { click_all, reach_morning, reload, standing, wake }
import ./morning { way_to }
import ./telling

with test_tabs

const button = "Find the way there"

fn reaches_told(tab: BrowserTab) -> List<Text> { tab.texts(css("[id^=step-] h2")) }

fn expect_light(tab: BrowserTab, home: Home, after: Duration) {
  wait(after - 1s)
  expect tab.texts(role(:status)) == ["Only one is left."]
  wait(1s)
  expect tab.has_text(role(:status), "{home.title}. You are {home.age},")
  expect tab.count(css(".pastimes button:enabled")) == 3
}

test "the button is offered in every tab, just while a home whose morning has been found is held" {
  set_time_limit(2m)
  tab = wake()
  tab.click("Remember Gasworks Terrace")
  expect tab.count(css(".way")) == 0
  reach_morning(tab, :terrace)
  tab.click("Start another night")
  for one in [tab, wake()] {
    one.click("Remember Gasworks Terrace")
    expect one.is_visible(button)
    one.click("Remember Gasworks Terrace")
    expect one.count(css(".way")) == 0
    one.click("Remember Gasworks Terrace")
    expect one.is_visible(button)
    one.click("Remember Over the bakery")
    expect one.count(css(".way")) == 0
  }
}

test "the button goes if the album is cleared in another tab" {
  tab = wake()
  store_found(tab, Home.all)
  tab.click("Remember The narrowboat")
  expect tab.is_visible(button)
  tab.store(:local, "mornings", none)
  expect tab.count(css(".way")) == 0
}

test "the button makes its reaches at once, each with its passage, and the light comes as usual" {
  set_time_limit(2m)
  tab = wake()
  store_found(tab, Home.all)
  tab.click("Remember Shingle End")
  tab.double_click(button)
  expect reaches_told(tab) == ["Feel for a switch", "Reach across the bed", "Call Bosun"]
  expect tab.texts(css(".sensation"))
    == [telling.prose(:pull_cord), telling.prose(:someone_warm), telling.prose(:voice(:bosun))]
  expect tab.texts(css(".farewell strong"))
    == [Home.boat, :avenue, :bakery, :annex, :terrace].map(home => "{telling.denial(home)}")
  expect standing(tab) == ["66"] and tab.count(css(".way")) == 0
  expect_light(tab, :cottage, after: 6s)
}

test "from the start, the button names each home to a screen reader, and leads there" {
  set_time_limit(4m)
  home = each(Home.all)
  tab = wake()
  store_found(tab, Home.all)
  tab.click("Remember {home.title}")
  expect tab.attribute(button, "aria-description") == "Leads to {home.title}, at {home.age}."
  tab.click(button)
  expect reaches_told(tab) == way_to(home).map(telling.label)
  expect_light(tab, home, after: 6s)
}

test "part way through a night, the button's reaches follow your own" {
  set_time_limit(2m)
  (home, next) = each((Home.avenue, "Call Josie"), (Home.cottage, "Feel for a switch"))
  tab = wake()
  store_found(tab, Home.all)
  click_all(tab, ["Lie still and listen", "Remember {home.title}", button])
  expect reaches_told(tab) == ["Lie still and listen", next, "Count the stairs"]
  expect tab.has_text(css("#step-1"), telling.prose(:voice(:josie))) == (home == :avenue)
  expect_light(tab, home, after: 6s)
}

test "after a call the button makes no other, and a reload keeps all that it did" {
  set_time_limit(2m)
  tab = wake()
  store_found(tab, Home.all)
  click_all(tab, ["Count the stairs", "Call Mam", "Remember Larch Avenue", button])
  reload(tab)
  expect reaches_told(tab)
    == ["Count the stairs", "Call Mam", "Feel the covers", "Pace to the door"]
  expect_light(tab, :avenue, after: 3s)
}

test "after a reload in the dark the button is still there, and the light takes six seconds" {
  set_time_limit(2m)
  tab = wake()
  store_found(tab, Home.all)
  click_all(tab, ["Count the stairs", "Remember Over the bakery"])
  reload(tab)
  tab.click(button)
  expect_light(tab, :bakery, after: 6s)
}

test "a home that stands with no way left to it has no button, and the page says so" {
  tab = wake()
  store_found(tab, Home.all)
  click_all(tab, ["Remember Shingle End", "Count the stairs"])
  expect tab.texts(css(".way")) == [button]
  tab.click("Call Mam")
  expect standing(tab) == ["20", "43", "66"] and not tab.is_visible(button)
  expect tab.texts(css(".way")) == ["No way there tonight"]
}

test "a night with a keepsake has no button, until the keepsake is taken out" {
  set_time_limit(2m)
  tab = wake()
  store_full_album(tab)
  click_all(tab, ["Col’s penny", "Remember The garden room"])
  expect tab.count(css(".way")) == 0
  click_all(tab, ["Col’s penny", button])
  expect_light(tab, :annex, after: 6s)
}

fn expect_last_passage_in_view(tab: BrowserTab, home: Home, height: Int) {
  expect_in_view(tab, "#step-2", height)
  expect standing(tab) == ["{home.age}"] and tab.is_focused(css("#choices"))
}

test "on a short phone, each home's button is in view, and works by touch and by keyboard" {
  set_time_limit(8m)
  (width, height) = each(short_phones)
  tab = wake(window: (width, height), is_still: true, has_touch: true)
  store_full_album(tab)
  for home in Home.all {
    tab.tap("Remember {home.title}")
    expect_in_view(tab, "#recollection", height)
    expect_button_in_story(tab, button)
    tab.tap(button)
    expect_last_passage_in_view(tab, home, height)
    tab.tap("Start another night")
    wait(1s)

    // Tab goes through the later homes, the story and the six keepsakes.
    tab.press_in("Remember {home.title}", "enter")
    for _ in 0..(5 - Int(home)) + 1 + 6 + 1 { tab.press("tab") }

    expect tab.is_focused(button)
    expect_button_in_story(tab, button)
    tab.press("enter")
    expect_last_passage_in_view(tab, home, height)
    tab.tap("Start another night")
    wait(1s)
  }
}

test "on the smallest sideways phone, with every keepsake offered, a memory's first line is whole" {
  set_time_limit(2m)
  tab = wake(window: (568, 320), is_still: true, has_touch: true)
  store_full_album(tab)
  tab.tap("Remember Larch Avenue")
  expect_in_view(tab, "#recollection", 320)
  expect_button_in_story(tab, button)
}

test "in a window of any shape, the button, or the note in its place, leaves everything in view" {
  set_time_limit(8m)
  (width, height) = each(windows)
  tab = wake(window: (width, height), is_still: true)
  store_found(tab, Home.all)
  for home in Home.all {
    tab.click("Remember {home.title}")
    expect_in_view(tab, "#recollection", height)
    expect_button_in_story(tab, button)
  }

  click_all(tab, ["Call Kit", "Remember Shingle End"])
  expect_in_view(tab, "#recollection", height)
  expect tab.is_visible("No way there tonight")
  click_all(tab, ["Remember Larch Avenue", button])
  expect_in_view(tab, "#step-{reaches_told(tab).size - 1}", height)
}
