// Where the page has got to in the story. Only a var's own file can replace it, so this one is kept
// apart from the handlers, and each function here says all that it does to the night and the
// morning. `catch_up` takes the story from the diary, and the others give the diary their outcome.
// The claims in app.stet say who may catch up or start over. Put nothing else in this file.
import ./album
import ./diary
import ./homes { Home, Reach }
import ./keepsakes { Keepsake }
import ./morning { Pastime }
import ./night { after_daring }
import ./story { Story }

pub var so_far = diary.resume(album.earned)

// Takes up the tab's latest save, as a reload does. Returns false if that's the story that it had.
pub fn catch_up(earned: [Keepsake]) -> Bool {
  claim last diary.resume(_) returned saved and identical(@so_far, saved)

  before = @so_far.moves()
  diary.take_over_again()
  @so_far = diary.resume(earned)
  @so_far.moves() != before
}

pub fn choose(keepsake: Keepsake?) {
  spec before = old @so_far
  claim if before.tonight.steps.is_empty() {
    @so_far.tonight.steps.is_empty() and @so_far.tonight.keepsake == keepsake
  } else {
    identical(@so_far.tonight, before.tonight)
  }

  claim identical(@so_far.today, before.today)
  claim last diary.keep(kept) returned _ and identical(kept, @so_far)

  @so_far.choose(keepsake)
  diary.keep(@so_far)
}

pub fn dare(reach: Reach) -> Bool {
  spec before = old @so_far
  claim result == (before.tonight.refusal(reach) is none)
  claim identical(@so_far.tonight, after_daring(before.tonight, reach))
  claim identical(@so_far.today, before.today)
  claim last diary.keep(kept) returned _ and identical(kept, @so_far)

  is_answered = @so_far.dare(reach)
  diary.keep(@so_far)
  is_answered
}

pub fn hold(home: Home) {
  spec before = old @so_far
  claim identical(@so_far.tonight, before.tonight) and identical(@so_far.today, before.today)
  claim last diary.keep(kept) returned _ and identical(kept, @so_far)

  @so_far.hold(home)
  diary.keep(@so_far)
}

pub fn turn_on_light() {
  spec before = old @so_far
  claim identical(@so_far.tonight, before.tonight)
  claim match @so_far.today {
    none => before.tonight.possible.size > 1
    some(today) => if before.today is none {
      today.spent.is_empty()
    } else {
      identical(@so_far.today, before.today)
    }
  }

  claim last diary.keep(kept) returned _ and identical(kept, @so_far)

  @so_far.turn_on_light()
  diary.keep(@so_far)
}

pub fn spend(pastime: Pastime) {
  spec before = old @so_far
  claim identical(@so_far.tonight, before.tonight)
  claim (@so_far.today is none) == (before.today is none)
  claim if before.today is some(earlier) and @so_far.today is some(today) {
    today.spent
      == if earlier.has_time_for(pastime) { earlier.spent + [pastime] } else { earlier.spent }
  }

  claim last diary.keep(kept) returned _ and identical(kept, @so_far)

  @so_far.spend(pastime)
  diary.keep(@so_far)
}

pub fn start_over() {
  claim @so_far.tonight.steps.is_empty() and @so_far.today is none
  claim @so_far.tonight.keepsake == (old @so_far).still_carried()
  claim last diary.keep(kept) returned _ and identical(kept, @so_far)

  @so_far = Story(keepsake: @so_far.still_carried())
  diary.keep(@so_far)
}
