// Where the page has got to in the story. Only a var's own file can replace it, so this one is kept
// apart from the handlers. They can only call a Story's proved methods, or start over, and the
// claims in app.stet say who may do that. Put nothing else in this file.
import ./homes { Reach }
import ./morning { Pastime }
import ./story { Story }

pub var so_far = Story()

pub fn dare(reach: Reach) -> Bool { @so_far.dare(reach) }

pub fn turn_on_light() { @so_far.turn_on_light() }

pub fn spend(pastime: Pastime) { @so_far.spend(pastime) }

pub fn start_over() { @so_far = Story() }
