import test_tabs { BrowserTab, css, role }
import ./helpers/playing { click_all, earn_and_take, standing, wake }
import ./homes { all_reaches }
import ./night { Night, all_nights }

// Each button, and what it finds in each home from the earliest to the last. It's written by hand,
// so that what the hints should say doesn't come from the code that words them.
const findings = [
  ("Count the stairs", "thirteen, thirteen, four, thirteen, thirteen, four"),
  ("Pace to the door", "three, five, three, three, five, three"),
  ("Feel for a switch", "a cord, a cord, matches, a switch, a cord, a cord"),
  ("Feel the covers", "the quilt, an overcoat, the quilt, the quilt, the quilt, the quilt"),
  ("Reach across the bed", "warmth, the edge, warmth, warmth, warmth, the edge"),
  ("Put a foot down", "lino, boards, boards, boards, boards, boards"),
  ("Lie still and listen", "trains, trains, water, water, water, water"),
  ("Breathe in", "bread, bread, tar, bread, tar, bread"),
  ("Call Mam", "voice, -, -, -, -, -"),
  ("Call Bernie", "-, voice, -, -, -, -"),
  ("Call Anselm", "-, -, voice, voice, -, -"),
  ("Call Josie", "-, -, -, voice, -, voice"),
  ("Call Bosun", "-, -, -, -, voice, -"),
  ("Call Kit", "-, -, -, -, -, voice"),
]

fn button_for(reach: Reach) -> Str {
  findings[all_reaches.find(reach) else panic("every reach is listed")].0
}

data Choice { words: Text, is_enabled: Bool }

fn due_choice(button: Str, row: Str, tonight: Night, held: Home?) -> Choice {
  finds = row.split_text(", ").list()
  left = tonight.possible.map(home => finds[Int(home)])
  is_known = left.all(found => found == left[0])
  name = button.strip_prefix("Call ")
  is_enabled = not is_known and (name is none or not tonight.has_called())

  var words: Text = name else button
  if is_known {
    words += match left[0] {
      "voice" => " here"
      "-" => " not here"
      else => " You know: {left[0]}"
    }
  }

  if is_enabled and held is some(home) {
    own = finds[Int(home)]
    share = "{left.count(found => found == own)} of {left.size}"
    if name is none { words += " {own}, in {share}" }
    if own == "voice" { words += " {share}" }
  }

  Choice { words, is_enabled }
}

// One night for each position, which is the homes that are left and whether a name has been called.
fn positions() -> List<Night> {
  Map.of(all_nights().reversed(), one => ((one.possible, one.has_called()), one)).values()
}

expect positions().size == 86

fn expect_position(tab: BrowserTab, tonight: Night, held: Home?) {
  titles = tonight.possible.map(home => "{home.title}")
  expect tab.texts(css(".homes li:not(.erased) .title")) == titles
  expect tab.texts(css(".homes button:enabled .title")) == titles
  expect tab.texts(role(:status)) == [telling.remaining(titles.size)]

  choices = findings.map(((button, row)) => due_choice(button, row, tonight, held))
  expect tab.texts(css("#choices button")) == choices.map(choice => choice.words)
  expect tab.texts(css("#choices button:enabled"))
    == choices.filter(choice => choice.is_enabled).map(choice => choice.words)
}

fn expect_answers(tab: BrowserTab, tonight: Night) {
  var lines = List<Text>()
  for step in tonight.steps {
    lines.push(telling.prose(step.sensation))
    for home in step.erased {
      lines.push("{telling.denial(home)} {telling.farewell(home, step.reach)}")
    }
  }

  expect tab.texts(css(".sensation, .farewell")) == lines
}

test "a grayed name says whether that person is here, to the eye and to a screen reader"
    with test_tabs {
  tab = wake()
  click_all(tab, ["Reach across the bed", "Pace to the door", "Put a foot down"])
  expect tab.texts(css(".homes li:not(.erased) .title")) == ["The narrowboat", "Larch Avenue"]
  expect tab.texts(css(".names button:disabled"))
    == ["Mam not here", "Bernie not here", "Anselm here", "Bosun not here", "Kit not here"]
  expect tab.texts(css(".names button:enabled")) == ["Josie"]
  expect Name.all.map(name => tab.attribute("Call {name.spoken}", "aria-description"))
    == ["not here", "not here", "here", none, "not here", "not here"]
}

// The positions go in batches, which can run side by side.
test "in every position the page shows the right homes, answers and hints, whichever home is held"
    with test_tabs {
  set_time_limit(15m)
  nights = positions()
  batches = nights.chunks(8).list()
  batch = batches[each(0..batches.size)]
  tab = wake()
  for tonight in batch {
    for step in tonight.steps { tab.click(button_for(step.reach)) }
    expect_position(tab, tonight, none)

    for home in tonight.possible {
      tab.click("Remember {home.title}")
      expect_position(tab, tonight, home)
      expect tab.texts(css("#recollection p")) == [recollection(home)]
    }

    expect_answers(tab, tonight)

    // With no answer yet there's nothing to start over, and only the last home to let go of.
    tab.click(
      if tonight.steps.is_empty() { "Remember The garden room" } else { "Start another night" }
    )
  }
}

// What the pillow's button should say. `ages` are those of the homes that the keepsake lies in.
fn due_pillow(ages: [Int], tonight: Night, held: Home?) -> Choice {
  (having, left) = (tonight.possible.count(home => ages.has(home.age)), tonight.possible.size)
  is_felt = tonight.reaches().any(reach => reach is :pillow(_))
  words = if having == 0 {
    " You know: it isn’t there"
  } else if having == left {
    if is_felt { " You know: it’s there" } else { " It’s too late to find it tonight" }
  } else if held is some(home) {
    if ages.has(home.age) {
      " it’s there, in {having} of {left}"
    } else {
      " it isn’t there, in {left - having} of {left}"
    }
  } else {
    ""
  }

  Choice { words: "Feel under the pillow{words}", is_enabled: 0 < having < left }
}

test "in every position with the penny or the salt, the pillow's hint and the notice are right"
    with test_tabs {
  set_time_limit(15m)
  keepsake = each(Keepsake.penny, Keepsake.salt)
  ages: List<Int> = if keepsake == :penny { [7, 84] } else { [29, 66, 84] }
  nights = Map
    .of(
      all_nights(keepsake: keepsake).reversed(),
      one => ((one.possible, errand.is_found(one)), one),
    )
    .values()
  expect nights.size == if keepsake == :penny { 43 } else { 46 }
  batches = nights.chunks(12).list()
  batch = batches[each(0..batches.size)]
  tab = wake()
  earn_and_take(tab, keepsake)
  for tonight in batch {
    for step in tonight.steps { tab.click(telling.label(step.reach)) }
    expect standing(tab) == tonight.possible.map(home => "{home.age}")
    expect tab.count(css("#stranded")) == if errand.stranded(tonight) is none { 0 } else { 1 }
    expect tab.texts(css(".pillow button")) == [due_pillow(ages, tonight, none).words]
    for home in tonight.possible {
      tab.click("Remember {home.title}")
      due = due_pillow(ages, tonight, home)
      expect tab.texts(css(".pillow button")) == [due.words]
      expect tab.is_enabled("Feel under the pillow") == due.is_enabled
    }

    expect_answers(tab, tonight)
    tab.click(
      if tonight.steps.is_empty() { "Remember The garden room" } else { "Start another night" }
    )
  }
}
