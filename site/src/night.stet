// The rules of a night. No home is picked in advance: the tale only ever commits to what it has
// already said.
import ./homes { Home, Name, Reach, Sensation, Sense }
import ./keepsakes { Keepsake, lies_in }

pub data Step { reach: Reach, sensation: Sensation, erased: List<Home> }

pub type Refusal = already_known | already_called | carrying | not_carrying

pub type Night {
  // What was put under the pillow.
  pub readonly keepsake: Keepsake?,
  pub readonly possible: List<Home>,
  pub readonly steps: List<Step>,
}
  // At least one home always remains.
  claim not @possible.is_empty()
  // Every sensation agrees with all the homes still possible.
  claim every home in @possible {
    every step in @steps { home.answer(step.reach) == step.sensation }
  }
  // A home is gone only if one of the sensations disagrees with it.
  claim every home in Home.all {
    @possible.has(home) or any step in @steps { home.answer(step.reach) != step.sensation }
  }
  // The farewells and the crumbling plans go by `erased`, which has each lost home in just one
  // step, and no home that's still possible.
  claim every home in Home.all {
    @steps.count(step => step.erased.has(home)) == if @possible.has(home) { 0 } else { 1 }
  }
  // No home is listed twice, so the size of the list is the number of homes.
  claim every later in 0..@possible.size {
    every earlier in 0..later { @possible[earlier].age < @possible[later].age }
  }
  // A night is over within five reaches.
  claim @steps.size + @possible.size <= 6
  // Only one name is called.
  claim @steps.count(step => step.reach is :call(_)) <= 1
  // With a keepsake no name is called, and nothing is felt for but the keepsake that was put there.
  claim every step in @steps {
    match step.reach {
      :sense(_) => true
      :call(_) => @keepsake is none
      :pillow(sought) => @keepsake == sought
    }
  }
  claim every method { @keepsake == old @keepsake }

pub fn Night.new(keepsake: Keepsake? = none) -> Night {
  claim result.steps.is_empty() and every home: Home { result.possible.has(home) }
  claim result.keepsake == keepsake

  Night { keepsake, possible: Home.all, steps: [] }
}

// The home where the light comes on, once it's the only one left.
pub fn Night.settled(self) -> Home? {
  claim (result is not none) == (@possible.size == 1)
  claim if result is some(home) { @possible == [home] }

  if @possible.size == 1 { @possible[0] } else { none }
}

pub fn Night.has_called(self) -> Bool { @steps.any(step => step.reach is :call(_)) }

// How many of the homes still possible would answer this reach as that home does.
pub fn Night.agreeing_with(self, home: Home, reach: Reach) -> Int {
  claim result == preserved(@possible, reach, home.answer(reach))

  @possible.count(other => other.answer(reach) == home.answer(reach))
}

// The answer that every home still possible would give, if they'd all give the same.
pub fn Night.known_answer(self, reach: Reach) -> Sensation? {
  claim every sensation: Sensation {
    (result == sensation) == (every home in @possible { home.answer(reach) == sensation })
  }

  first = @possible[0].answer(reach)
  if @possible.all(home => home.answer(reach) == first) { first } else { none }
}

// Why this can't be tried now, or none if it can.
pub fn Night.refusal(self, reach: Reach) -> Refusal? {
  spec is_telling = any one in @possible {
    any other in @possible { one.answer(reach) != other.answer(reach) }
  }

  spec is_second_call = reach is :call(_) and any step in @steps { step.reach is :call(_) }
  spec is_offered = match reach {
    :sense(_) => true
    :call(_) => @keepsake is none
    :pillow(sought) => @keepsake == sought
  }

  claim (result is none) == (is_offered and is_telling and not is_second_call)

  if reach is :call(_) and @keepsake is not none { return :carrying }
  if reach is :pillow(sought) and @keepsake != sought { return :not_carrying }
  if reach is :call(_) and @has_called() { return :already_called }
  if @known_answer(reach) is none { none } else { :already_known }
}

// Tries something in the dark. Returns false, and changes nothing, if it's refused.
pub fn Night.dare(edit self, reach: Reach) -> Bool {
  claim result == (old @refusal(reach) is none)
  claim if not result { identical(self, old self) }

  // An eliminated home never returns, and each sensation rules out at least one.
  claim every home in @possible { (old @possible).has(home) }
  claim if result { @possible.size < old @possible.size }

  // The new step has the tale's answer, and erases just the homes that disagree with it.
  spec answer = choose_answer(old @possible, reach)
  spec lost = (old @possible).filter(home => home.answer(reach) != answer)
  claim if result {
    @possible == (old @possible).filter(home => home.answer(reach) == answer)
  }

  claim if result {
    @steps.size == old @steps.size + 1 and @steps[..@steps.size - 1] == old @steps
  }

  claim if result and @steps.last() is some(step) {
    step.reach == reach and step.sensation == answer and step.erased == lost
  }

  if @refusal(reach) is not none { return false }
  sensation = choose_answer(@possible, reach)
  erased = @possible.filter(home => home.answer(reach) != sensation)
  @possible = @possible.filter(home => home.answer(reach) == sensation)
  @steps.push(Step { reach, sensation, erased })
  true
}

// The answer that preserves the most homes. In a tie a voice beats silence, a keepsake is there,
// and otherwise the earliest home has its way.
fn choose_answer(possible: [Home], reach: Reach) -> Sensation {
  proved require not possible.is_empty()
  spec most = preserved(possible, reach, result)
  claim any home in possible { home.answer(reach) == result }
  claim every other: Sensation { preserved(possible, reach, other) <= most }
  claim every rival in possible {
    if rival.answer(reach) != result and preserved(possible, reach, rival.answer(reach)) == most {
      match reach {
        :call(name) => result == :voice(name)
        :pillow(keepsake) => result == :found(keepsake)
        :sense(_) => any home in possible { home.answer(reach) == result and home.age < rival.age }
      }
    }
  }

  var best = possible[0]
  for at, home in possible {
    invariant possible.has(best)
    invariant every seen in possible[..at] {
      standing(possible, reach, seen) <= standing(possible, reach, best)
    }

    if standing(possible, reach, home) > standing(possible, reach, best) { best = home }
  }

  best.answer(reach)
}

fn standing(possible: [Home], reach: Reach, home: Home) -> (Int, Bool, Int) {
  answer = home.answer(reach)
  (
    possible.count(other => other.answer(reach) == answer),
    answer is :voice(_) | :found(_),
    -home.age,
  )
}

spec fn preserved(possible: [Home], reach: Reach, sensation: Sensation) -> Int {
  possible.count(home => home.answer(reach) == sensation)
}

// A name is answered just when that person is in at least half of the homes that are left.
pub proof fn is_answered_by_half(possible: [Home], name: Name) {
  require not possible.is_empty()

  spec voices = preserved(possible, :call(name), :voice(name))
  claim (choose_answer(possible, :call(name)) == :voice(name)) == (2 * voices >= possible.size)

  is_voice_or_silence(possible, name)
}

proof fn is_voice_or_silence(possible: [Home], name: Name) {
  spec voices = preserved(possible, :call(name), :voice(name))
  claim voices + preserved(possible, :call(name), :silence(name)) == possible.size

  if not possible.is_empty() { is_voice_or_silence(possible[..possible.size - 1], name) }
}

// A keepsake is there just when it lies in at least half of the homes that are left.
pub proof fn is_found_by_half(possible: [Home], keepsake: Keepsake) {
  require not possible.is_empty()

  spec having = possible.count(home => lies_in(keepsake, home))
  claim (choose_answer(possible, :pillow(keepsake)) == :found(keepsake))
    == (2 * having >= possible.size)

  is_found_or_missing(possible, keepsake)
}

proof fn is_found_or_missing(possible: [Home], keepsake: Keepsake) {
  spec having = possible.count(home => lies_in(keepsake, home))
  claim preserved(possible, :pillow(keepsake), :found(keepsake)) == having
  claim preserved(possible, :pillow(keepsake), :missing(keepsake)) == possible.size - having

  if not possible.is_empty() { is_found_or_missing(possible[..possible.size - 1], keepsake) }
}

// A hint's count never misleads. If its home is kept, it's the number of homes that are left. The
// home is lost only to an answer that at least as many share.
pub proof fn is_hint_borne_out(night: Night, home: Home, reach: Reach) {
  require night.possible.has(home) and night.refusal(reach) is none

  spec hinted = night.agreeing_with(home, reach)
  spec left = after_daring(night, reach).possible
  claim if left.has(home) { hinted == left.size } else { 1 <= hinted <= left.size }

  answer = choose_answer(night.possible, reach)
  prove left == night.possible.filter(other => other.answer(reach) == answer)
  prove left.size == preserved(night.possible, reach, answer)

  // The held home is kept just when its answer is the one that's given.
  prove left.has(home) == (home.answer(reach) == answer)
}

pub spec fn after_daring(night: Night, reach: Reach) -> Night {
  var later = night
  _ = later.dare(reach)
  later
}

// The night that these reaches make from a new one, or none if one of them would be refused.
pub spec fn played(keepsake: Keepsake?, reaches: [Reach]) -> Night? {
  last = reaches.last() else return Night(keepsake: keepsake)
  before = try played(keepsake, reaches[..reaches.size - 1])
  if before.refusal(last) is none { after_daring(before, last) } else { none }
}

pub fn Night.reaches(self) -> List<Reach> { @steps.map(step => step.reach) }

pub fn Night.replay(keepsake: Keepsake?, reaches: [Reach]) -> Night? {
  claim identical(result, played(keepsake, reaches))
  claim if result is some(night) { night.keepsake == keepsake and night.reaches() == reaches }

  var replayed: Night? = Night(keepsake: keepsake)
  for at, reach in reaches {
    // The loop plays the same night as `played` does, a reach at a time.
    invariant identical(replayed, played(keepsake, reaches[..at]))
    invariant if replayed is some(night) {
      night.keepsake == keepsake and night.reaches() == reaches[..at]
    }

    if edit replayed is some(night) and not night.dare(reach) { replayed = none }
  }

  replayed
}

// Nobody is left in the dark with nothing to try, and nothing can be tried once the light is on.
pub proof fn is_never_stuck(night: Night) {
  claim if night.settled() is none {
    any sense: Sense { night.refusal(:sense(sense)) is none }
  }

  claim if night.settled() is not none {
    every reach: Reach { night.refusal(reach) is not none }
  }
}
