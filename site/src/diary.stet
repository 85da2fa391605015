// The tab's save, which keeps its story through a reload, Back and Forward. No other file reads,
// writes or removes it. This one follows a save from a press, through leaving, to coming back.
import browser
import json
import ./keepsakes { Keepsake }
import ./locker { Locker, clear_key, leave_key }
import ./story { Moves, Story }

const key = "night"

// The save has to be taken over before `resume` reads it. It is, because a file's vars get their
// first values before those of any file that imports it, and `resume` is first called for
// `bookmark.so_far`. The tab has no locker until it's been reloaded or left.
var locker = take_over()
var is_showing = true

fn read_save() -> Text? { Storage.get(:session, key) }

// If the browser won't save, what it has is out of date, and a reload would bring back an erased
// home. So that's removed, which works even when its storage is full.
fn write_save(save: Text?) {
  if not Storage.set(:session, key, save) { _ = Storage.set(:session, key, none) }
}

// 1. A press. The story is saved, and the save is copied to the tab's locker if it has one.

pub fn keep(story: Story) {
  claim before Storage.set(_, _, saved) { saved is not none or Storage.set returned false }
  claim last Storage.set(:session, "night", saved) returned is_saved and match saved {
    some(text) => is_saved and json.spells(text, story.moves())
    none => true
  }

  write_save(json.encode(story.moves()))
  update_locker()
}

fn update_locker() {
  if edit @locker is some(locker) { locker.update(read_save()) }
}

// 2. Leaving. The visit leaves its locker's key for the next one.

task hand_over_on_leaving {
  window.on_pagehide(event => hand_over(is_kept: event.persisted))
}

// Only a visit that the browser keeps starts a locker, so a tab that's just played and closed
// leaves nothing behind.
fn hand_over(is_kept: Bool) {
  @is_showing = false
  if is_kept and @locker is none { @locker = Locker.holding(read_save()) } else { update_locker() }
  leave_key(@locker)
}

// 3. Coming back. The locker's save replaces this visit's own, and the story is read from that.

fn take_over() -> Locker? {
  own_save = read_save()
  taken = try Locker.take_over(own_save)
  if taken.save != own_save { write_save(taken.save) }
  taken
}

// For a visit that the browser has kept, and now shows again. Another may have played on since, so
// its own save can't be trusted, even if there's no locker to say what has happened.
pub fn take_over_again() {
  write_save(none)
  @locker = take_over()
  @is_showing = true
}

// In a jump straight from one visit to another, the first leaves its key after the second has come.
task clear_a_late_key {
  run while @is_showing

  await sleep(500ms)
  clear_key()
}

pub fn resume(earned: [Keepsake]) -> Story {
  claim last Storage.get(:session, "night") returned saved
    and identical(result, story_in(saved, earned))

  story_in(read_save(), earned)
}

// The story that was saved, or a new one if that isn't a story that could have been played.
fn story_in(saved: Text?, earned: [Keepsake]) -> Story {
  claim every story: Story {
    if saved is some(text) and json.means(text, story.moves()) and is_earned(story, earned) {
      identical(result, story)
    }
  }

  claim identical(result, Story()) or (saved is some(text) and json.means(text, result.moves()))
  claim is_earned(result, earned)

  text = saved else return Story()
  moves = json.try_decode<Moves>(text) else return Story()
  if moves.keepsake is some(carried) and not earned.has(carried) { return Story() }
  Story.replay(moves) else Story()
}

spec fn is_earned(story: Story, earned: [Keepsake]) -> Bool {
  story.tonight.keepsake is none or any one in earned { story.tonight.keepsake == one }
}
