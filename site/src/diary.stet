// Keeps this tab's story through a reload.
import json
import ./handover
import ./keepsakes { Keepsake }
import ./story { Moves, Story }

const key = handover.save_key

pub fn resume(earned: [Keepsake]) -> Story {
  claim last Storage.get(:session, "night") returned saved
    and identical(result, story_in(saved, earned))

  story_in(Storage.get(:session, key), earned)
}

// The story that was saved, or a new one if that isn't a story that could have been played.
fn story_in(saved: Text?, earned: [Keepsake]) -> Story {
  claim every story: Story {
    if saved is some(text) and json.means(text, story.moves()) and is_earned(story, earned) {
      identical(result, story)
    }
  }

  claim identical(result, Story()) or (saved is some(text) and json.means(text, result.moves()))
  claim is_earned(result, earned)

  text = saved else return Story()
  moves = json.try_decode<Moves>(text) else return Story()
  if moves.keepsake is some(carried) and not earned.has(carried) { return Story() }
  Story.replay(moves) else Story()
}

spec fn is_earned(story: Story, earned: [Keepsake]) -> Bool {
  story.tonight.keepsake is none or any one in earned { story.tonight.keepsake == one }
}

// If the browser won't save, what it has is out of date, and a reload would bring back an erased
// home. So that's removed, which works even when its storage is full.
pub fn keep(story: Story) {
  claim before Storage.set(_, _, saved) { saved is not none or Storage.set returned false }
  claim last Storage.set(:session, "night", saved) returned is_saved and match saved {
    some(text) => is_saved and json.spells(text, story.moves())
    none => true
  }

  if not Storage.set(:session, key, json.encode(story.moves())) {
    _ = Storage.set(:session, key, none)
  }

  handover.copy_save()
}
