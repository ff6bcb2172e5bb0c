# Boards from a Crooked Log

A bent, knotty trunk lies on the carriage, and you get one try at sawing it. Chalk planks and beams
on its end, and see how each would run through the wood inside. Then saw it, and the lumber is laid
out with the grain that its rings really give it.

- **Add a board** by dragging a size from the rack, or by drawing on the wood. Drag it to move it,
  and drag a corner to resize it.
- **Split a board** in two with its Split tool, or the S key.
- **Cut to order.** Each log has three orders, which pay a bonus. Click or drag one to add a board of
  its size.
- **Roll the log** by dragging its bark or the dial. The boards stay square to the saw.
- **Look inside** by dragging along the glass log. On the end, a board inside the dashed line runs
  the whole 4 m, and the streaks are knots.
- **Rules and prices** has the grades, the orders' rules, the price list and the keys.

The page is written in Stet, whose pages are experimental. It has only been tried in Chromium.

    stet run --watch    # serves it at http://127.0.0.1:8080, and needs Node 22.15 or later
    stet prove          # proves the claims
    stet test           # runs the tests, and needs Chromium
    stet release        # writes the site to site/dist

## Grades and prices

A sound knot in a board's usable length is one point, and a dead one is two. No points is **Clear**,
1 or 2 is **Select**, 3 to 5 is **Common**, and more is **Rustic**.

| For a cubic meter | Size | Clear | Select | Common | Rustic |
|-|-|-:|-:|-:|-:|
| Wide plank | Under 8 cm thick, 25 or more wide | $2,000 | $1,400 | $700 | $300 |
| Plank | Under 8 cm thick, 12 to 24 wide | $1,500 | $1,000 | $550 | $250 |
| Beam | 8 cm thick or more | $1,100 | $900 | $750 | $550 |
| Batten | Anything smaller | $700 | $450 | $250 | $100 |

A board under 250 cm is half price, and one under 100 cm is firewood, which fetches nothing. Each
price is rounded down to whole dollars. The species changes the look, and not the price.

## Orders

Each log has three orders, A, B and C, which are the same for everyone. All three can always be
filled at once, and one of them wants Select or better.

- **An order** names its use, and gives a count of boards (1 to 4), an exact thickness, a least width,
  a least length (100 cm or more), the worst grade that it takes, and a bonus ($30 to $90). Thickness
  is a board's shorter side, whichever way up it stands. Length and grade are the tally's.
- **It pays its bonus** only when it has all its boards. Every board fetches its list price too.
- **The boards are shared out** so that the bonuses add up to the most, and none goes to two orders. A
  tie favors the first order, and then the second. An order that isn't filled takes no boards.
- **A picked board** says which order it goes to, if any, and then what's wrong with it for each order
  of its thickness that it doesn't suit.
- **The ranks** go by the total, with the bonuses. They start at $150, $300, $450 and $575 for any log,
  though some logs are kinder than others. The last, Master sawyer, also needs all three orders.
- **The old sawyer's plan** is a roll and boards that would have filled all three. It can be seen once
  the log is sawn, and never before.
- **A log that was sawn before there were orders** has none, and no old sawyer's plan. It keeps its
  receipt and its rank, even Master sawyer.

## Splitting a board

Split saws the picked board's thickness down the middle, into two equal boards that are as wide as it
was and stand in its place.

- **A flat board** gives an upper and a lower one. One on edge, or a square one, gives a left and a
  right one.
- **The blade takes 1 cm,** so a board that's 9 cm thick gives two of 4.
- **An even thickness** gives halves that are rounded down, and keep the board's two outer faces. So
  one of 10 cm also gives two of 4, with 2 cm between them.
- **The upper or left one** keeps the number and stays picked, and the other is the plan's last board.
  Each has its own length, grade and price. The roll and the other boards stay as they were.
- **It's saved** like any other change, and is one step of Undo.
- **It does nothing, and says why,** if the board is under 5 cm thick or there are already 40 boards.

## What a press does

- **A tap or click on the log's end only picks,** and never changes the plan or the roll. A drag there
  goes as far as the finger or mouse does. Both hold however the page is scrolled, even meanwhile.
- **A press changes or saws only the log that was on the screen when it began.** The question before
  sawing names that log by its number.
- **Once another log's number is typed,** Enter or Tab opens that log. So does the next press anywhere
  outside the field, which does nothing else, though a swipe still scrolls. If the text is no log's
  number, the page says so and shows the open log's number again, and the press does its usual work.
- **"Next log" and "Previous log" stay in one place** at any window size, whether a log is sawn or
  whole, and change no plan. The receipt takes the focus only when its log has just been sawn.
- **Every press on one of the picked board's tools does its work once,** however quick, or says why
  not, unless it opens a typed log. A size that's been typed is entered first. Remove leaves no board
  picked, so a double click on it takes away just one.
- **The end and the tools hold still** as boards are picked, changed or removed. At the foot of the
  page that can leave a gap under the tally, until the page is scrolled up.
- **Turn takes the nearest free place,** even one outside the bark.
- **S does nothing while a size field has the focus.**

## Limits

- **A crash can lose work.** A browser that's killed can lose the last minute's saves, sawing included.
- **With storage full,** a log is still sawn, with a notice, and it's whole again at the next visit.
- **Storage has no lock,** so of two tabs that save within a few milliseconds, one may undo the other.
- **A save that's cut short loses every log.** They're all whole again, and the page warns of it.
- **"Wipe off" doesn't ask,** and only Undo brings the plan back. Undo forgets its steps at a reload, a
  change of log, or a change to any log in another tab.
- **On a phone held sideways,** two notices at once can cover part of the tools.

## Questions that the brief leaves open

- *Is "one try" one log?* Here it's one try at each log. They're numbered from 1 to 9999, and a
  number gives everyone the same log. Plans and sawn logs are kept in the browser, so clearing its
  storage gives fresh tries.
- *Are boards exactly a blade apart, or at least?* At least. One that's pushed against another comes
  to rest exactly a blade away. The cuts needn't go right across the log.
- *Does a knot count if it's in the part that the bark trims off?* No. One that's buried inside the
  usable length does, even if no face shows it.
- *Which run is kept if two are equally long?* The one nearer the butt.

## The rules, and what's proved

`stet prove` proves these for every input. They're in site/src/rules, unless another place is given.

| Rule | Where |
|-|-|
| **Boards** have whole sizes and places, and any two are at least the blade's 1 cm apart. A board is refused a place only if the saw can't cut that size there, if it would touch another, or if there are already 40. | board.stet, plan.stet |
| **A split** gives two boards of one size, within the old outline. They keep its width and its two outer faces, with 1 or 2 cm between them. The upper or left one keeps the number, the other goes last, and no other board is moved or renumbered. It's refused just when the board is under 5 cm thick or there are already 40. | board.stet, plan.stet |
| **A board's usable length** is its longest unbroken run that's wholly inside the bark. Of two that tie, it's the one nearer the butt. | bark.stet, runs.stet |
| **A board's grade** comes from just the knots that reach into its usable length, and it's Clear just when there are none. The spot for a knot's mark is a part of that knot that meets the board. | knots.stet, grades.stet, lumber.stet |
| **A board's price** is what the list says for its size, length and grade. More length or a better grade, by itself, never lowers it. A board under a meter fetches nothing. | prices.stet |
| **A board suits an order** just when its shorter side is the order's thickness, and its width, length and grade are at least what's asked. It's found too narrow, too short or too knotty just when it is. | orders.stet |
| **The boards are shared out** among the orders in the way that pays the most. A tie favors the first order, then the second. No board goes to two orders, or to one that it doesn't suit, and an order gets all its boards or none. | sharing.stet, takings.stet |
| **The total** is the lumber plus the bonuses. It's proved that the lumber is the sum of the boards' prices, and that the bonuses are those of the filled orders. Adding the two together is only tested. | takings.stet |
| **Master sawyer** is given just when the total is $575 or more and no order is missed. | takings.stet, ranks.stet |
| **A drag** loses no board, and moves none but the one that's held. Only a drag that rolls the log changes its roll. | site/src/grips.stet |
| **There's one try at each log.** Once it's sawn, no edit or second sawing changes its roll, its plan or whether it had orders, or makes it whole again. Sawing goes ahead just when the log is whole, has boards, and still has the roll and plan that were agreed to. "Pull another log" picks an unsawn one, if any is left. | yard.stet |
| **The page asks first.** It saws a log only after a yes, and only from "Saw the log". | site/src/app.stet |
| **Only three things save to the browser:** changing a log's plan or roll, sawing it, and opening a log. | site/src/app.stet |

### Where the proofs stop

- **Joining the rules to the page is only tested.** That means handing them the right log, roll, boards
  and orders, and then drawing, showing and saving their answers. So it isn't proved that Split acts
  on the picked board and keeps the roll, that one Undo takes it back, or that the plan that's sawn is
  the one that the question described.
- **The log is a close model.** It has 400 slices, each a centimeter thick with 64 sides, and its knots
  are strings of balls. The proofs look at points a millimeter apart.
- **Finding room for a board is only tested,** whether it's dragged, added, copied, turned or resized.
  The proofs keep it clear of the others, but would still hold if it never moved at all.
- **Making up the orders is only tested.** So are the counts that an unfilled order shows, and hiding
  the old sawyer's plan until the log is sawn.
- **One try is only as good as the browser's storage,** and reading that back is only tested. If it's
  cleared or damaged, the log is whole again at the next visit. See Limits too.
- **The last two rules** rest on Stet's model of a page, which is experimental.
- **No proof says that the page never panics,** or what happens if it does.

Each time that a saved log is read, its boards are checked for whole sizes and the blade's gap. A log
that fails is whole again and the others are kept, and the page says so when it opens.

### What's only tested

- **That a number always gives the same log.** A sawn log is grown again from its number, so its
  lumber depends on this. The bark and knots of all 9999 have to match fingerprints in
  wood/numbers.tests, each at one roll, and so does the grain of five. A save in the first release's
  form has to give the same lumber in Chromium. `slow/same-logs-in-javascript.sh` checks the
  fingerprints in the JavaScript that the page runs, so run it after changing wood/ or upgrading Stet.
- **That a number always gives the same orders, and that they can all be filled at once.** Both are
  tried on all 9999 logs in order_book.tests, which that script runs too. So is that each log has an
  order for planks, one for beams and one for Select or better. On 96 of the first 200, a board of
  the old sawyer's suits two orders.
- **That what a sawn log fetched never changes.** That rests on the two points above, and on the save
  saying whether the log had orders. A tab that's still running the first release drops that when it
  saves, so the page also keeps those logs' numbers under a key of their own. Such a tab shows no
  bonuses, and a log that it saws has no orders.
- **Growing a log and rolling it.** All 9999 are bent, tapered and knotty, with their dead branches
  buried and their sound ones not. Checked every 10 cm, each is within the saw's reach and has no
  dent. On sample and generated logs, where a run starts and ends, which knots are in it and which of
  those are dead all match a smooth model, to within 2 mm of a board's position. The model shares
  the tree's curves and branches with the code, but not its slices, balls or rolling.
- **The grain.** It has the right number of rings along the log, and its bark is within 3 mm of the
  rules'. A board's end and four faces show the wood that was at that place, and no knot shows on a
  Clear board.
- **The drawings,** by reading pixels back on a few logs. That covers the laid-out faces and ends,
  both ways up, the knots' arrows, the boards and knots in the glass log, the dashed line, the
  labels' plates, the old sawyer's plan, and the sides and tops of the boards that leave the saw.
- **What a press does,** in Chromium, with touch that's only emulated. Generated taps and drags on a
  scrolled page have to go just as far as the hand. A press on any control in sight after a typed
  number has to do what Enter does, one at a tool's edge after a typed size what it does after Enter,
  and quick ones what the tool's key does. The log's buttons are measured at twelve widths. The tests'
  scroll bars take no room, so one that does was only tried by hand.
- The ranks below Master sawyer.
- The rest of the page: gestures, drags that are cut short, keys, undo, saving, damaged saves, two
  tabs (even one that hasn't heard of the other's save), a phone's first screen, where notices go, and
  the figures and words that it shows. After every step of those tests, a `tested claim` checks that
  a sawn log is shown as it was saved.

## Other things that a player would notice

- A side is from 2 to 60 cm, and the saw reaches 48 cm from the middle of the butt.
- A log with no boards on it can't be sawn.
- Where there's a choice of boards, each in turn goes to the first of the filled orders that can take
  it without leaving another short.
- The old sawyer's plan has only the boards for the orders, so it isn't the most that the log can fetch.
- Notices keep clear of the total, "Saw the log" and the picked board's tools, except as Limits says.
  On a desktop they're in the window's left half. On a phone they cover the title and "Rules and
  prices", and move to just above the total once the tools have been scrolled into the upper half.
- A tool's complaint isn't repeated within two seconds, but a different one shows at once.
- On a phone, Undo, Redo and Wipe off are icons, and the rack gives only sizes.
- If another tab changes or saws the log while the question before sawing is open, a yes saws nothing,
  and the page says why.
- Each tab has its own log, but a reload goes to the one that was last opened in any tab.
- A finger may slip 10 pixels in the first 0.3 seconds of a touch without moving anything.
- A drag is called off if a shortcut is pressed during it, or if the browser takes the pointer away.

## The code

| In site/src | What's there |
|-|-|
| rules/ | The rules, in whole numbers, with no vars or views |
| wood/ | Grows a tree from its number, and works out its grain at any point |
| order_book.stet | Makes up a log's orders, and the old sawyer's plan, from its number |
| paint/ | The drawings, on a 2D canvas |
| mill.stet, grips.stet, edits.stet, keys.stet | The state, and what drags, buttons and keys do to it |
| presses.stet | Keeps a press to the log and the button that it began on |
| The rest | A view each |

It uses Stet's look, data table, dialogs, toasts, tooltips, shortcuts, icons and undo. It leaves out
extra/gestures and extra/zoomable, which pan and zoom a picture, since every drag here draws, moves
or rolls something. The sawn lumber is a plain list and not a data table, since each row is a picture
that needs the whole width. Nor are the orders a table, since each is a button to drag.
