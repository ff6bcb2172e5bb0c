// All that's worked out from the log on the carriage, at the roll and with the plan that are shown.
import ./mill
import ./order_book { order_book_for }
import ./rules/takings { takings_of }
import ./saves
import ./wood/grain { Grain }
import ./wood/species { species_of }
import ./wood/tree { Tree }

pub live species = species_of(mill.number)
pub live tree = Tree(mill.number)
pub live grain = Grain(@tree)
pub live trunk = @tree.rolled(mill.roll)
pub live branches = @tree.rolled_branches(mill.roll)
pub live pieces = mill.setup.plan.boards.map(board => @trunk.cut(board))

// This stands apart so that the orders aren't made up again at every save.
live has_orders = saves.has_orders(mill.number)
live order_book = if @has_orders { order_book_for(@tree) } else { none }

// The book has the old sawyer's plan in it, so no view gets it until the log is sawn.
pub live opened_book = if mill.is_sawn { @order_book } else { none }

pub live takings = takings_of(@pieces, @order_book?.orders)
pub live dollars = @takings.total()
