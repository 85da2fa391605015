// Which layout a window gets, and what's in view through a night with no keepsake and its morning.
import test_tabs { css, role, wait }
import ./helpers/albums { store_full_album }
import ./helpers/in_view {
  expect_in_view, expect_start_in_view, has_room_for_four_lines, short_phones, windows,
}
import ./helpers/playing { wake }
import ./homes { Home }
import ./morning { Pastime, way_to }
import ./morning_prose
import ./telling

with test_tabs

test "on a phone, the plans, the latest answer and the choices are all on the screen" {
  tab = wake(window: (390, 800), is_still: true)
  tab.click("Put a foot down")
  tab.click("Count the stairs")
  wait(2s)
  (plans, answer) = (tab.bounding_box(css("canvas")), tab.bounding_box(css("#step-1 .sensation")))
  choices = tab.bounding_box(css("#choices"))
  expect 0.0 < plans.y and plans.y + plans.height < answer.y
  expect answer.y + answer.height < choices.y and choices.y + choices.height <= 800.0
  expect not tab.overflows_horizontally(css("html, button"))
}

test "on a phone that's held sideways, the plans are in view as one of them is erased" {
  tab = wake(window: (667, 375), is_still: true)
  tab.click("Breathe in")
  wait(2s)
  plans = tab.bounding_box(css("canvas"))
  expect 0.0 <= plans.y and plans.y + plans.height <= 375.0
}

test "in a window of any shape, the whole picture and the start of each passage are in view" {
  set_time_limit(8m)
  (width, height) = each(windows)
  is_holding = each(false, true)
  tab = wake(window: (width, height), is_still: true)
  for index, reach in way_to(:avenue) {
    if is_holding {
      tab.click("Remember {[Home.cottage, :terrace, :avenue][index].title}")
      expect_in_view(tab, "#recollection", height)
    }

    tab.click(telling.label(reach))
    expect_in_view(tab, "#step-{index}", height)
  }

  wait(4s)
  expect_in_view(tab, "#morning", height)
  tab.click(morning_prose.invitation(:avenue, :outdoors))
  expect_in_view(tab, "#pastime-outdoors", height)
  tab.click("Start another night")
  expect_in_view(tab, "#waking", height)
}

test "in a window that's too short for everything, each press is answered where it can be read" {
  set_time_limit(4m)
  (width, height) = each((320, 256), (740, 280))
  tab = wake(window: (width, height), is_still: true)
  for (label, passage) in [
    ("Remember Larch Avenue", "#recollection"),
    ("Count the stairs", "#step-0"),
    ("Pace to the door", "#step-1"),
    ("Call Anselm", "#step-2"),
    ("Make a Roman", "#pastime-lingering"),
    ("Try Anselm’s loaf", "#pastime-breakfast"),
  ] {
    tab.click(label)
    expect_start_in_view(tab, passage, height)
    expect has_room_for_four_lines(tab)
    expect not tab.overflows_horizontally(css("html, h1, button"))
    expect not tab.bounding_box(css("h1")).overlaps(tab.bounding_box(css(".tools")))
    wait(4s)
  }
}

test "on a phone, an answer is shown from its start when a home is held in mind" {
  tab = wake(window: (390, 664), is_still: true)
  tab.click("Remember Larch Avenue")
  tab.click("Count the stairs")
  expect_in_view(tab, "#step-0", 664)
}

test "on a short phone, the whole picture, the count and the answer stay in view together" {
  (width, height) = each(short_phones)
  tab = wake(window: (width, height), is_still: true)
  tab.click("Remember Larch Avenue")
  tab.click("Count the stairs")
  expect tab.texts(role(:status)) == ["Four homes are still standing."]
  expect_in_view(tab, "#step-0", height)

  tab.scroll_by(css(".senses"), 0, 500)
  expect_in_view(tab, "#step-0", height)
  kit = tab.bounding_box("Call Kit")
  expect kit.y + kit.height <= F64(height)
}

test "on a short phone, each home's hints, morning and ending leave everything in view" {
  set_time_limit(8m)
  ((width, height), home) = (each(short_phones), each(Home.all))
  tab = wake(window: (width, height), is_still: true)
  tab.click("Remember {home.title}")
  expect_in_view(tab, "#recollection", height)
  for index, reach in way_to(home) {
    tab.click(telling.label(reach))
    expect_in_view(tab, "#step-{index}", height)
  }

  wait(4s)
  expect_in_view(tab, "#morning", height)
  for pastime in [Pastime.breakfast, :lingering] {
    tab.click(morning_prose.invitation(home, pastime))
    expect_in_view(tab, "#pastime-{pastime.name}", height)
  }
}

test "on a short phone, letting go of a home goes back to the start of the newest passage" {
  tab = wake(window: (375, 553), is_still: true)
  tab.click("Count the stairs")
  for _ in 0..2 {
    tab.click("Remember Larch Avenue")
    wait(1s)
  }

  expect_in_view(tab, "#step-0", 553)
}

type Place = under | beside

// Where the story is, and whether the page scrolls, shows the tally and names each home's people.
const arrangements = [
  ((567, 400), Place.under, true, false, false),
  ((832, 545), Place.under, false, false, false),
  ((568, 400), Place.beside, false, false, false),
  ((832, 544), Place.beside, false, false, false),
  ((1089, 544), Place.beside, false, false, false),
  ((833, 545), Place.beside, false, true, false),
  ((1088, 700), Place.beside, false, true, false),
  ((1089, 700), Place.beside, false, true, true),
]

test "a window on each side of an edge between two layouts gets its own" {
  set_time_limit(2m)
  (window, place, scrolls, shows_tally, shows_people) = each(arrangements)
  tab = wake(window: window, is_still: true)
  store_full_album(tab)
  (plans, story) = (tab.bounding_box(css("canvas")), tab.bounding_box(css("#story")))
  expect (plans.y + plans.height <= story.y) == (place == :under)
  expect (plans.x + plans.width <= story.x) == (place == :beside)
  expect (tab.bounding_box(css("html")).height > F64(window.1)) == scrolls
  expect tab.is_visible("6 of 6 mornings") == shows_tally
  expect tab.is_visible("Anselm and Josie") == shows_people
}
