import test_tabs { css, role }
import ./helpers/playing { wake }
import ./homes { Home, Reach, all_reaches }
import ./night { Night, night_after }

// The help's advice on aiming for a home. `is_advised` is how a reader would take it, so change the
// two together.
const advice = "So to wake in one home, hold it in mind, and reach for something it has that is in more than half of the homes still standing. Save your one call until two are left. If yours is the earlier, feel for anything. If it is the later, call someone who lived there and not in the other."

fn is_advised(tonight: Night, goal: Home, reach: Reach) -> Bool {
  (sharing, left) = (tonight.agreeing_with(goal, reach), tonight.possible.size)
  match reach {
    :sense(_) => 2 * sharing > left or (left == 2 and tonight.possible[0] == goal)
    :call(_) => goal.answer(reach) is :voice(_) and left == 2
    :pillow(_) => false
  }
}

test "the help gives the advice that's tested here" with test_tabs {
  tab = wake()
  tab.click("How the dark answers")
  expect tab.texts(css("#aiming")) == [advice]
}

test "the help doesn't tell you to call Josie when that would lose the garden room" {
  called = night_after([:sense(:breathe), :call(:josie)])
  for reach in all_reaches {
    var tonight = copy called
    expect not tonight.dare(reach) or tonight.settled() == :avenue
  }

  expect not is_advised(night_after([:sense(:breathe)]), :annex, :call(:josie))
}

fn expect_to_wake_in(goal: Home, tonight: Night) {
  expect tonight.possible.has(goal)
  if tonight.settled() is not none { return }

  advised =
    all_reaches.filter(reach => tonight.refusal(reach) is none and is_advised(tonight, goal, reach))
  expect not advised.is_empty()
  for reach in advised {
    var later = copy tonight
    expect later.dare(reach)
    expect_to_wake_in(goal, later)
  }
}

test "the help always has a next step, and every way of following it ends in the home you want" {
  expect_to_wake_in(each(Home.all), Night())
}

test "the help explains keepsakes, and opens at its title on a short phone" with test_tabs {
  tab = wake(window: (320, 568), is_still: true)
  tab.click("How the dark answers")
  for rule in ["you can call no name", "In a tie, it is there.", "wake in the home it is for"] {
    expect tab.has_text(role(:dialog), rule)
  }

  expect tab.bounding_box(css("#help-title")).y >= tab.bounding_box(role(:dialog)).y
}

test "the help explains the button that finds the way back" with test_tabs {
  tab = wake()
  tab.click("How the dark answers")
  for rule in ["press “Find the way there”", "there may be no way left", "carried by hand"] {
    expect tab.has_text(role(:dialog), rule)
  }
}
