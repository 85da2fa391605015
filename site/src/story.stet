// The rules that join a night to its morning.
import json { Json }
import ./errand
import ./homes { Home, Reach }
import ./keepsakes { Keepsake }
import ./morning { Morning, Pastime }
import ./night { Night }

// One night, and its morning once the light has come on.
pub type Story {
  pub readonly tonight: Night,
  pub readonly today: Morning?,
  // The home that the player is holding in mind. It has no say in the tale's answers.
  pub readonly held: Home? = none,
  // Whether that home was taken up since the last answer.
  pub readonly is_recalling: Bool = false,
}
  // Every answer is the one that the tale gives to those reaches, in that order.
  claim identical(night.played(@tonight.keepsake, @tonight.reaches()), some(@tonight))
  // A home is only held in the dark, and while it stands.
  claim if @held is some(home) { @today is none and @tonight.possible.has(home) }
  // The light is only ever on in the one home that's left.
  claim if @today is some(today) { @tonight.possible == [today.home] }
  // A morning has a gift just when its own night brought one.
  claim if @today is some(today) { today.has_gift == errand.brings_gift(@tonight) }
  // A keepsake is given only in the home that it's for, after being found under the pillow that
  // night.
  claim if @today is some(today) and today.spent.has(:gift) {
    @tonight.keepsake is some(given)
      and today.home == given.destination
      and any step in @tonight.steps {
        step.reach == :pillow(given) and step.sensation == :found(given)
      }
  }
  // Whatever is done to a story, an eliminated home never returns, and no answer is taken back.
  claim every method {
    every home in @tonight.possible { (old @tonight).possible.has(home) }
  }
  claim every method {
    @tonight.steps.size >= old @tonight.steps.size
      and @tonight.steps[..old @tonight.steps.size] == old @tonight.steps
  }
  // Only a reach changes the night, but for the choice of a keepsake, which the first reach fixes.
  claim every method except [dare, choose] { identical(@tonight, old @tonight) }
  claim every method except [dare] {
    @tonight.possible == old @tonight.possible and @tonight.steps == old @tonight.steps
  }
  claim every method {
    if not @tonight.steps.is_empty() { @tonight.keepsake == old @tonight.keepsake }
  }
  // Once the light is on, only a pastime changes the morning.
  claim every method except [spend] {
    if old @today is not none { identical(@today, old @today) }
  }
  // A morning begins only when the light is turned on, and with all of its time still to spend.
  claim every method except [turn_on_light] { (@today is none) == (old @today is none) }
  claim every method {
    if old @today is none and @today is some(today) { today.spent.is_empty() }
  }

pub fn Story.new(keepsake: Keepsake? = none) -> Story {
  claim result.tonight.steps.is_empty() and result.today is none and result.held is none
  claim result.tonight.keepsake == keepsake

  Story { tonight: Night(keepsake: keepsake), today: none }
}

// To prove a claim about a var, the prover has to be shown a value that it could hold. It can't
// check this one against an `every home: Home`, so a Night's claims go over `Home.all`.
pub spec fn example() -> Story { Story() }

// Puts a keepsake under the pillow, or takes it out. Once there's been a reach, this does nothing.
pub fn Story.choose(edit self, keepsake: Keepsake?) {
  claim if @tonight.steps.is_empty() {
    @tonight.keepsake == keepsake
  } else {
    identical(self, old self)
  }

  if @tonight.steps.is_empty() { @tonight = Night(keepsake: keepsake) }
}

// What the next night starts with.
pub fn Story.still_carried(self) -> Keepsake? {
  spec is_given = @today is some(today) and any done in today.spent { done == :gift }
  claim result == if is_given { none } else { @tonight.keepsake }

  if @today is some(today) and today.spent.has(:gift) { none } else { @tonight.keepsake }
}

// Returns false, and changes nothing, if the reach is refused.
pub fn Story.dare(edit self, reach: Reach) -> Bool {
  claim result == (old @tonight.refusal(reach) is none)
  claim identical(@tonight, night.after_daring(old @tonight, reach))

  if not @tonight.dare(reach) { return false }
  if @held is some(home) and not @tonight.possible.has(home) { @held = none }
  @is_recalling = false
  true
}

// Holds a home in mind, or lets go of it if it's held already.
pub fn Story.hold(edit self, home: Home) {
  if @today is not none or not @tonight.possible.has(home) { return }
  @held = if @held == home { none } else { home }
  @is_recalling = true
}

pub fn Story.turn_on_light(edit self) {
  claim (@today is not none) == (@tonight.possible.size == 1)

  if @today is none { @today = Morning.after(@tonight) }
  if @today is not none { @held = none }
}

pub fn Story.spend(edit self, pastime: Pastime) {
  claim if old @today is some(before) and @today is some(after) {
    after.spent
      == if before.has_time_for(pastime) { before.spent + [pastime] } else { before.spent }
  }

  if edit @today is some(today) { today.spend(pastime) }
}

// What the player has done, which is all that's saved of a story. The answers are worked out again.
pub data Moves {
  reaches: List<Reach>,
  is_light: Bool,
  pastimes: List<Pastime>,
  held: Home?,
  is_recalling: Bool,
  keepsake: Keepsake? = none,
}

pub Moves is Json { is_saved = true }

pub fn Story.moves(self) -> Moves {
  Moves {
    reaches: @tonight.reaches(),
    is_light: @today is not none,
    pastimes: @today?.spent else [],
    held: @held,
    is_recalling: @is_recalling,
    keepsake: @tonight.keepsake,
  }
}

// The story that these moves make, or none if the rules couldn't have produced them.
pub fn Story.replay(moves: Moves) -> Story? {
  claim if result is some(story) { story.moves() == moves }
  claim every story: Story {
    if story.moves() == moves { identical(result, some(story)) }
  }

  var story = Story { tonight: try Night.replay(moves.keepsake, moves.reaches), today: none }
  if moves.is_light { story.turn_on_light() }
  spec at_dawn = story
  for at, pastime in moves.pastimes {
    invariant identical(story.tonight, at_dawn.tonight) and story.held is none
    invariant (story.today is none) == (at_dawn.today is none)
    invariant every morning: Morning {
      if morning.spent == moves.pastimes
          and story.today is some(today)
          and today.has_gift == morning.has_gift {
        today.spent == moves.pastimes[..at]
      }
    }

    story.spend(pastime)
  }

  if moves.held is some(home) { story.hold(home) }
  story.is_recalling = moves.is_recalling
  if story.moves() == moves { story } else { none }
}
