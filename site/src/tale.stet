// The state of the tale, and everything that the player can do to it.
import ./homes { Reach }
import ./night { Night }

pub var tonight = Night()

pub fn dare(reach: Reach) { _ = @tonight.dare(reach) }
