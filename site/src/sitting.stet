// A sitting is the time that one story has been on the page. The first begins as the page loads,
// and another with each new night, or when Back or Forward brings a story that has moved on.

// The picture and the wait for the light begin again when this changes.
pub var number = 0

// Whether the player has reached for anything in this sitting.
pub var has_reached = false

pub fn begin() {
  @number += 1
  @has_reached = false
}

pub fn note_reach() { @has_reached = true }
