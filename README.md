# Boards from a Crooked Log

A bent, knotty trunk lies on the carriage, and you get one try at sawing it. Chalk planks and beams
on its end, and see how each would run through the wood inside. Then saw it, and the lumber is laid
out with the grain that its rings really give it.

- **Add a board** by dragging a size from the rack, or by drawing on the wood. Drag it to move it,
  and drag a corner to resize it.
- **Roll the log** by dragging its bark or the dial. The boards stay square to the saw.
- **Look inside** by dragging along the glass log. On the end, a board inside the dashed line runs
  the whole 4 m, and the streaks are knots.
- **Rules and prices** has the grades, the price list and the keys.

The page is written in Stet, whose pages are experimental. It has only been tried in Chromium.

    stet run --watch    # serves it at http://127.0.0.1:8080, and needs Node 22.15 or later
    stet prove          # proves the claims
    stet test           # runs the tests, and needs Chromium
    stet release        # writes the site to site/dist

## Questions that the brief leaves open

- *Is "one try" one log?* Here it's one try at each log. They're numbered from 1 to 9999, and a
  number gives everyone the same log. Plans and sawn logs are kept in the browser, so clearing its
  storage gives fresh tries.
- *Are boards exactly a blade apart, or at least?* At least. One that's pushed against another comes
  to rest exactly a blade away. The cuts needn't go right across the log.
- *Does a knot count if it's in the part that the bark trims off?* No. One that's buried inside the
  usable length does, even if no face shows it.
- *Which run is kept if two are equally long?* The one nearer the butt.

## The rules, and what's proved

`stet prove` proves these for every input. They're in site/src/rules.

| Rule | Where |
|-|-|
| A board's size and place are whole centimeters, and any two boards in a plan are at least the blade's 1 cm apart. A plan only refuses a board that would break that, or a forty-first. | board.stet, plan.stet |
| All along a board's usable length, its whole outline and everything within it is inside the bark. No longer stretch of the log is. | bark.stet, runs.stet |
| A board's knots are exactly those that share a point with it, once it's trimmed to that length. Its grade comes from those alone, and it's Clear just when there are none. | knots.stet, grades.stet, lumber.stet |
| Of two boards of one size, the longer or the better graded never fetches less, and one under a meter fetches nothing. | prices.stet |
| Nothing that the yard does to a log changes one that's been sawn. | yard.stet |

The proofs are about the log as the rules hold it: 400 slices, each a centimeter thick with 64
sides, and knots that are strings of balls, with points a millimeter apart.

These are only tested:

- Growing that log and rolling it. On sample logs, its lengths and knots match a separate, smooth
  model of the tree to within 2 mm of a board's position.
- The grain. It has the right number of rings, a face shows the wood that was at that place in the
  log, and no knot shows on a Clear board.
- Which of two equal runs is kept, where a dragged board comes to rest, and the amounts in dollars.
- The page itself: gestures, keys, undo, saving, two tabs, a phone's width, and the figures and
  drawings that it shows.

## Other things that a player would notice

- A side is from 2 to 60 cm, and the saw reaches 48 cm from the middle of the butt.
- Each price is rounded down to whole dollars. The species changes the look, and not the price.
- The ranks start at $150, $300, $450 and $575 for any log, though some logs are kinder than others.
- A log with no boards on it can't be sawn.
- Undo forgets its steps at a reload, a change of log, or a change that's made in another tab.
- A shortcut that's pressed during a drag calls the drag off.

## The code

| In site/src | What's there |
|-|-|
| rules/ | The rules, in whole numbers, with no vars or views |
| wood/ | Grows a tree from its number, and works out its grain at any point |
| paint/ | The drawings, on a 2D canvas |
| mill.stet, grips.stet, edits.stet, keys.stet | The state, and what drags, buttons and keys do to it |
| The rest | A view each |

It uses Stet's look, data table, dialogs, toasts, tooltips, shortcuts, icons and undo. It leaves out
extra/gestures and extra/zoomable, which pan and zoom a picture, since every drag here draws, moves
or rolls something. The sawn lumber is a plain list and not a data table, since each row is a picture
that needs the whole width.
