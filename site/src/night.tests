import ./homes { all_reaches }

pub fn night_after(reaches: [Reach], keepsake: Keepsake? = none) -> Night {
  var night = Night(keepsake: keepsake)
  for reach in reaches { expect night.dare(reach) }

  night
}

// Every night that can be played, at every stage from waking to the light.
pub fn all_nights(keepsake: Keepsake? = none) -> List<Night> {
  var nights: List<Night> = [Night(keepsake: keepsake)], next = 0
  while next < nights.size {
    for reach in all_reaches {
      var night = nights[next]
      if night.dare(reach) { nights.push(night) }
    }

    next += 1
  }

  nights
}

test "the tale gives the answer that four homes share, and not the one that two do" {
  night = night_after([:sense(:listen)])
  expect night.steps
    == [Step { reach: :sense(:listen), sensation: :water, erased: [:terrace, :bakery] }]
  expect night.possible == [:boat, :avenue, :cottage, :annex]
  expect night.settled() is none
}

test "a name that's called too soon gets silence, and its homes are lost" {
  night = night_after([:call(:anselm)])
  expect night.steps[0].sensation == :silence(:anselm)
  expect night.possible == [:terrace, :bakery, :cottage, :annex]
}

test "in a tie, the earliest home has its way" {
  expect night_after([:sense(:listen), :sense(:stairs)]).possible == [:boat, :annex]
}

test "in a tie, a voice beats the silence of an earlier home" {
  expect night_after([:sense(:listen), :sense(:stairs), :call(:kit)]).settled() == :annex
}

test "a second call is refused, and so is anything that's already known" {
  night = night_after([:call(:mam), :sense(:stairs)])
  expect night.refusal(:call(:bernie)) == :already_called
  expect night.refusal(:sense(:stairs)) == :already_known
  expect night.refusal(:sense(:floor)) == :already_known
  expect night.refusal(:sense(:covers)) is none
}

test "every home has a morning that can be reached, and a night takes three to five reaches" {
  ended = all_nights().filter(night => night.settled() is not none)

  // These were counted by a separate program, from the same table of answers.
  ways = Home.all.map(home => ended.count(night => night.settled() == home))
  expect ways == [1403, 677, 1020, 831, 238, 138]
  expect ended.all(night => 3 <= night.steps.size <= 5)
}

test "in a tie, a keepsake is there, though the earlier home lacks it" {
  night = night_after([:sense(:listen), :sense(:switch), :pillow(:penny)], keepsake: :penny)
  expect night.steps[2]
    == Step { reach: :pillow(:penny), sensation: :found(:penny), erased: [:cottage] }
  expect night.settled() == :annex
}

test "a keepsake that's felt for too soon isn't there, and its homes are lost" {
  night = night_after([:pillow(:penny)], keepsake: :penny)
  expect night.steps[0].sensation == :missing(:penny)
  expect night.possible == [:bakery, :boat, :avenue, :cottage]
  expect night.refusal(:pillow(:penny)) == :already_known
}

test "a keepsake rules out calling, and only the one that's carried can be felt for" {
  expect Night(keepsake: :salt).refusal(:call(:mam)) == :carrying
  expect Night(keepsake: :salt).refusal(:pillow(:comb)) == :not_carrying
  expect Night().refusal(:pillow(:comb)) == :not_carrying
}

// How many nights end in each home. A separate program counted them from the table of
// keepsakes that's in README.md.
table ways_with(keepsake: Keepsake) -> List<Int> {
  :penny   => [435, 227, 334, 240, 52, 66]
  :note    => [400, 227, 347, 248, 76, 0]
  :feather => [439, 294, 252, 420, 124, 0]
  :clip    => [388, 158, 327, 282, 93, 0]
  :salt    => [404, 156, 390, 156, 158, 54]
  :comb    => [472, 184, 299, 204, 52, 54]
}

test "the nights with each keepsake end in the homes that a separate count says" {
  keepsake = each(Keepsake.all)
  nights = all_nights(keepsake: keepsake)
  expect Home.all.map(home => nights.count(night => night.settled() == home)) == ways_with(keepsake)
}
