import ./homes { Sense }
import ./helpers/reading { counts_to, mentions, people_in }

// The words by which a reader would tell each sensation from its rivals.
table telltale(sensation: Sensation) -> Str {
  :thirteen_stairs   => "thirteen"
  :four_stairs       => "four"
  :three_paces       => "three"
  :five_paces        => "five"
  :pull_cord         => "cord"
  :matchbox          => "matches"
  :wall_switch       => "switch"
  :quilt             => "quilt"
  :overcoat          => "overcoat"
  :someone_warm      => "warm"
  :edge_of_bed       => "edge"
  :lino              => "lino"
  :boards            => "boards"
  :trains            => "trains"
  :water             => "water"
  :bread             => "bread"
  :tar               => "tar"

  :voice(:mam)       => "What is it now?"
  :voice(:bernie)    => "says Bernie"
  :voice(:anselm)    => "I’m here"
  :voice(:josie)     => "Mum?"
  :voice(:bosun)     => "Thump, thump"
  :voice(:kit)       => "I’ve been waiting"

  :silence(:mam)     => "longer than it would have taken"
  :silence(:bernie)  => "the dark leaves it empty"
  :silence(:anselm)  => "nothing in the room turns over"
  :silence(:josie)   => "“Josie?” Nothing."
  :silence(:bosun)   => "you bring it in again"
  :silence(:kit)     => "No feet come running"

  :found(_)          => "it is there"
  :missing(:penny)   => "No penny"
  :missing(:note)    => "No note"
  :missing(:feather) => "No feather"
  :missing(:clip)    => "No clip"
  :missing(:salt)    => "No salt"
  :missing(:comb)    => "No comb"
}

// These name a rival only to say that it isn't there.
const disowned = ["three, and no door", "No switch", "too proud for the quilt"]

// Which of a reach's answers these words tell of.
fn answers_told(words: Str, reach: Reach) -> List<Sensation> {
  var affirmed = words.replace("warmth", "warm")
  for phrase in disowned { affirmed = affirmed.replace(phrase, "") }

  var told = List<Sensation>()
  for answer in Home.all.map(home => home.answer(reach)) {
    if mentions(affirmed, telltale(answer)) and not told.has(answer) { told.push(answer) }
  }

  told
}

test "a sense's prose, its hint and its farewell tell of its answer, and of no rival" {
  (home, reach) = (each(Home.all), Reach.sense(each(Sense.all)))
  answer = home.answer(reach)
  expect answers_told(prose(answer), reach) == [answer]
  expect answers_told(gist(answer), reach) == [answer]
  expect answers_told(farewell(home, reach), reach) == [answer]
}

test "the prose counts as far as the stairs or the paces go, and no further" {
  expect counts_to(prose(:thirteen_stairs)) == 13
  expect counts_to(prose(:four_stairs)) == 4
  expect counts_to(prose(:three_paces)) == 3
  expect counts_to(prose(:five_paces)) == 5
}

test "a sense's prose names nobody, but for Mam as the maker of the quilt" {
  answer = each(Home.all).answer(:sense(each(Sense.all)))
  expect people_in(prose(answer)).join(", ") == if answer == :quilt { "Mam" } else { "" }
}

test "a call's prose calls just that name, and tells a voice from a silence" {
  name = each(Name.all)
  answer = each(Sensation.voice(name), Sensation.silence(name))
  expect prose(answer).starts_with("“{name.spoken}")
  expect people_in(prose(answer)).map(person => person.lower_ascii()) == [name.name]
  expect answers_told(prose(answer), :call(name)) == [answer]

  // The call is the first thing that's said aloud, so a reply is the second. Bosun has no words.
  has_reply = prose(answer).split_text("“").list().size > 2
  expect has_reply == (answer is :voice(_) and name != :bosun)
}

// The first eight rows are the homes that had that person, and the rest are those that didn't.
table reason(name: Name, home: Home) -> Str {
  :mam    | :terrace => "Mam could hear you"
  :bernie | :bakery  => "Bernie would have thrown"
  :anselm | :boat    => "Anselm was never more than an arm away"
  :anselm | :avenue  => "Anselm would have gone down"
  :josie  | :avenue  => "Josie would have said"
  :josie  | :annex   => "Josie sleeps with one ear open"
  :bosun  | :cottage => "Bosun came"
  :kit    | :annex   => "Kit needs very little excuse"
  :mam    | _        => "Mam never spent a night"
  :bernie | _        => "no Bernie"
  :anselm | _        => "Anselm never saw it"
  :josie  | _        => "Josie never had a bed"
  :bosun  | _        => "no dog"
  :kit    | _        => "Nobody there had heard of Kit"
}

test "a call rules a home out either for having that person, or for lacking them" {
  expect farewell(:boat, :call(:anselm)) == "Anselm was never more than an arm away."
  expect farewell(:cottage, :call(:anselm)) == "Anselm never saw it."

  (home, name) = (each(Home.all), each(Name.all))
  expect mentions(farewell(home, :call(name)), reason(name, home))
}

test "the pillow's prose names its keepsake and nobody, and says whether it's there" {
  keepsake = each(Keepsake.all)
  answer = each(Sensation.found(keepsake), Sensation.missing(keepsake))
  expect Keepsake.all.filter(other => mentions(prose(answer), other.name)) == [keepsake]
  expect answers_told(prose(answer), :pillow(keepsake)) == [answer]
  expect people_in(prose(answer)) == []
}

test "the pillow rules a home out either for having the keepsake, or for having something else" {
  (home, keepsake) = (each(Home.all), each(Keepsake.all))
  told = farewell(home, :pillow(keepsake))
  has_it = keepsakes.lies_in(keepsake, home)
  expect told.starts_with("The {keepsake.name} ") == has_it and mentions(told, "only") != has_it
  expect Home.all.filter(other => farewell(other, :pillow(keepsake)) == told) == [home]
  expect people_in(told).all(name => home.company.contains(name))
}

test "a denial names the home that's ruled out" {
  home = each(Home.all)
  expect denial(home).lower_ascii() == "not {home.title.lower_ascii()}."
}

test "the status counts the homes that are left" {
  left = each(1..=6)
  expect counts_to(remaining(left)) == left
}
