// How the player has asked for the birds to line up.
import ./rules/roll_call { Sorting }

pub var sorting = Sorting.catches

pub fn choose(choice: Sorting) { @sorting = choice }
