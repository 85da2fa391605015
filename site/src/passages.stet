// The passages that the story is told in.
import ./morning { Pastime }
import ./story { Story }

pub type Passage = waking | keepsakes | step(index: Int) | recollection | morning | pastime(Pastime)

// The id of its element.
pub fn Passage.id(self) -> HtmlName {
  match self {
    :waking => "waking"
    :keepsakes => "keepsakes"
    :step(index) => "step-{index}"
    :recollection => "recollection"
    :morning => "morning"
    :pastime(pastime) => "pastime-{pastime.name}"
  }
}

// The passage that was told last.
pub fn newest(story: Story) -> Passage {
  if story.today is some(today) {
    if today.spent.last() is some(pastime) { :pastime(pastime) } else { :morning }
  } else if story.held is not none and story.is_recalling {
    :recollection
  } else if story.tonight.steps.is_empty() {
    :waking
  } else {
    :step(story.tonight.steps.size - 1)
  }
}
