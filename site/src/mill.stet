// The log that's on the carriage.
import ./wood/grain { Grain }
import ./wood/species { species_of }
import ./wood/tree { Tree, turn_of }

pub var number = 1
pub var roll = 0

// How far from the butt the end view looks, in centimeters.
pub var depth = 0

pub live species = species_of(@number)
pub live tree = Tree(@number)
pub live grain = Grain(@tree)
pub live trunk = @tree.rolled(@roll)
pub live branches = @tree.branches.map(branch => branch.turned(turn_of(@roll)))

pub fn roll_to(degrees: Int) { @roll = degrees }

pub fn look_at(centimeters: Int) { @depth = centimeters }
