# Boards from a Crooked Log

This page is a puzzle about sawing a bent, knotty trunk. You roll the log and chalk planks and beams
on its end, and the page shows how each would run through the wood inside and what it would fetch.
You get one try. Then the lumber is laid out, with the grain that its rings really give it.

It's written in Stet, whose pages are experimental, and it has only been tried in Chromium.

## Saw a first log

With Stet and Node 22.15 or later, run this in the project's folder, and open http://127.0.0.1:8080.

    stet run --watch

A first visit opens log 1, a larch with nothing on it.

1. Click order C, "Mantelpiece". A 19 × 12 beam appears in the heart of the log. It fetches $50 and
   earns the order's bonus of $35, so the total is $85.
2. Click "Wide plank" twice. Each plank fetches $12, so the total is $109.
3. Click "Saw the log", and then "Saw it". The receipt says that your larch fetched **$109**.

To do better, click "Pull another log". Drag boards from the rack or draw them on the wood, and drag
a corner to resize one. Drag the bark or the dial to roll the log, while the boards stay square to the
saw. The dark streaks are knots, and a board inside the dashed line runs the whole 4 m. Drag along the
glass log to look inside it. "Rules and prices" lists the keys.

## The rules

### Logs

- Logs are numbered from 1 to 9999, and a number gives everyone the same log and the same orders.
- There's one try at each log, and one with no boards on it can't be sawn. The page asks first, and
  names the log by its number.
- "Pull another log" opens the next that's still whole, and goes round to 1 after 9999.
- The receipt takes the focus only when its log has just been sawn.

### Boards

- A log takes at most 40 boards. A side is a whole number from 2 to 60 cm, and the saw reaches 48 cm
  from the middle of the butt.
- Boards are at least the blade's 1 cm apart, and one that's pushed against another rests exactly that
  far away. The cuts needn't go right across the log.
- A board's usable length is its longest unbroken run inside the bark. Of two that tie, it's the one
  nearer the butt.
- Turn takes the nearest free place, even one outside the bark.

### Splitting a board

- Split saws the picked board's thickness, which is its shorter side, down the middle. The two equal
  halves are as wide as it was and stand in its place. A flat board gives an upper and a lower one,
  and any other gives a left and a right one.
- The halves are rounded down and keep the board's outer faces. So 9 cm gives two of 4 with 1 cm
  between them, and 10 cm gives two of 4 with 2 cm between.
- The upper or left half keeps the number and stays picked, and the other becomes the last board. Each
  has its own length, grade and price. The roll and the other boards stay as they were.
- Split does nothing, and says why, if the board is under 5 cm thick or the log has all its 40 boards.

### Grades and prices

A knot counts if it's in the board's usable length, even if no face shows it, and not if it's in the
part that's trimmed off. A sound knot is one point, and a dead one is two. A board with no points is
Clear, with 1 or 2 it's Select, with 3 to 5 it's Common, and with more it's Rustic.

| For a cubic meter | Size | Clear | Select | Common | Rustic |
|-|-|-:|-:|-:|-:|
| Wide plank | Under 8 cm thick, 25 or more wide | $2,000 | $1,400 | $700 | $300 |
| Plank | Under 8 cm thick, 12 to 24 wide | $1,500 | $1,000 | $550 | $250 |
| Beam | 8 cm thick or more | $1,100 | $900 | $750 | $550 |
| Batten | Anything smaller | $700 | $450 | $250 | $100 |

A board under 250 cm is half price, and one under 100 cm is firewood, which fetches nothing. Each
price is rounded down to whole dollars. The species changes the look, and not the price.

### Orders and ranks

- Each log has three orders, A, B and C. They can always be filled at once, and one of them wants
  Select or better. Clicking or dragging one adds a board of its size.
- An order names its use. It gives a count of boards (1 to 4), an exact thickness, a least width, a
  least usable length (100 cm or more), the worst grade that it takes, and a bonus ($30 to $90). A
  board may stand either way up.
- An order takes boards and pays its bonus only when it can have them all. Every board fetches its
  list price too.
- The boards are shared out so that the bonuses add up to the most, and none goes to two orders. A tie
  favors A, and then B. Where there's a choice of boards, each in turn goes to the first filled order
  that can take it without leaving another short.
- A picked board says which order it goes to, if any. It then says what's wrong with it for each order
  of its thickness that it doesn't suit.
- The ranks go by the total, with the bonuses. They start at $150, $300, $450 and $575 for any log,
  though some logs are kinder than others. The last, Master sawyer, also needs all three orders.
- The old sawyer's plan is a roll and boards that would have filled all three. It can be seen once the
  log is sawn, and never before. It has only the orders' boards, so it isn't the most that the log can
  fetch.

### Presses and keys

- A tap or click on the log's end only picks, and a finger may slip 10 pixels in its first 0.3 seconds.
  A drag there goes as far as the hand does. Both hold however the page is scrolled, even meanwhile.
- A drag is called off if a shortcut is pressed during it, or if the browser takes the pointer away.
- A press changes or saws only the log that was on the screen when it began.
- Once another log's number is typed, Enter or Tab opens that log. So does the next press outside the
  field, which does nothing else, though a swipe still scrolls. If the text is no log's number, the
  page says so and shows the open log's number again, and the press does its usual work.
- A size that's been typed is entered before a press does its work. S does nothing while a size field
  has the focus.
- Unless it opens a typed log, every press on one of the picked board's tools does its work once,
  however quick, or says why not. Remove leaves no board picked, so a double click on it takes away
  just one.

### Layout and notices

- "Next log" and "Previous log" change no plan, and stay in one place at any window size, whether a
  log is sawn or whole.
- The end and the tools hold still as boards are picked, changed or removed. At the foot of the page
  that can leave a gap under the tally, until the page is scrolled up.
- On a phone, Undo, Redo and Wipe off are icons, and the rack gives only sizes.
- Notices keep clear of the total, "Saw the log" and the tools, though on a phone held sideways two at
  once can cover part of the tools. On a desktop they're in the window's left half. On a phone they
  cover the title and "Rules and prices", and move to just above the total once the tools have been
  scrolled into the upper half.
- A tool's complaint isn't repeated within two seconds, but a different one shows at once.

### Undo and saving

- Each change to a roll or a plan, including a split, is saved at once and is one step of Undo.
- "Wipe off" doesn't ask, and only Undo brings the plan back. Undo forgets its steps at a reload, a
  change of log, or a change to any log in another tab.
- Plans and sawn logs are kept in the browser, so clearing its storage gives fresh tries. A browser
  that's killed can lose the last minute's saves, sawing included.
- With storage full, a log is still sawn, with a notice, and it's whole again at the next visit.
- Whenever a saved log is read, its boards are checked for whole sizes and the blade's gap. A damaged
  log is whole again and the others are kept, but a save that's cut short loses every log. Either way,
  the page warns of it when it opens.
- A log that was sawn in the first release, before there were orders, has none, and no old sawyer's
  plan. It keeps its receipt and its rank, even Master sawyer.

### Several tabs

- Each tab has its own log, but a reload goes to the one that was last opened in any tab.
- If another tab changes or saws the log while the question before sawing is open, a yes saws nothing,
  and the page says why.
- Storage has no lock, so of two tabs that save within a few milliseconds, one may undo the other.
- A tab that's still running the first release shows no bonuses, and a log that it saws has no orders.
  Its saves don't take away another log's bonuses.

## What's proved

`stet prove` proves these for every input. The files are in site/src/rules, unless a path is given.

| What's proved | Where |
|-|-|
| Boards have whole sizes and places, and are a blade apart. One is refused a place only if the saw can't cut that size there, if it would touch another, or if there are already 40. | board.stet, plan.stet |
| A split gives the two halves that the rules describe, within the old outline, and moves or renumbers no other board. It's refused just when the rules say. | board.stet, plan.stet |
| A board's usable length is its longest run inside the bark, and a tie goes to the butt. | bark.stet, runs.stet |
| A board's grade comes from just the knots in its usable length, and it's Clear just when there are none. A knot's mark is at a part of that knot that meets the board. | knots.stet, grades.stet, lumber.stet |
| A board's price is what the list says, and is nothing under a meter. More length or a better grade, by itself, never lowers it. | prices.stet |
| A board suits an order just when it has the thickness, and at least the width, length and grade. It's found too narrow, too short or too knotty just when it is. | orders.stet |
| The sharing pays the most, and a tie favors A and then B. No board goes to two orders, or to one that it doesn't suit, and an order gets all its boards or none. | sharing.stet, takings.stet |
| The lumber is the sum of the boards' prices, and the bonuses are those of the filled orders. | takings.stet |
| Master sawyer is given just when the total is $575 or more and no order is missed. | takings.stet, ranks.stet |
| A drag loses no board, and moves none but the one that's held. Only a drag that rolls the log changes its roll. | site/src/grips.stet |
| No edit or second sawing changes a sawn log's roll, its plan or whether it had orders, or makes it whole again. Sawing goes ahead just when the log is whole, has boards, and still has the roll and plan that were agreed to. "Pull another log" picks an unsawn one, if any is left. | yard.stet |
| The page saws a log only after a yes, and only from "Saw the log". It writes to the browser's storage only as a log is changed, sawn or opened. | site/src/app.stet |

The proofs are about a close model of a log. It has 400 slices, each a centimeter thick with 64 sides,
and its knots are strings of balls. The proofs look at points a millimeter apart. The last row rests
on Stet's model of a page, which is experimental. No proof says that the page never panics, or what
happens if it does.

## What's only tested

`stet test` runs the tests, which need Chromium. Their touch is emulated and their scroll bars take no
room, so a scroll bar that does was only tried by hand.

- Joining the rules to the page is only tested. That means handing them the right log, roll, boards
  and orders, and then showing and saving their answers. So it isn't proved that Split acts on the
  picked board, or that the plan that's sawn is the one that the question described.
- So are presses, keys, Undo, the layout, notices and tabs, and reading a save back, which one try
  depends on. After every step of a page's test, a check makes sure that a sawn log is shown as it was
  saved.
- So is finding room for a board that's dragged, added, copied, turned or resized. The proofs keep it
  clear of the others, but would still hold if it never moved at all.
- So are adding the bonuses to the lumber, the ranks below Master sawyer, the counts that an unfilled
  order shows, and hiding the old sawyer's plan until the log is sawn.
- A sawn log is grown again from its number, so its receipt depends on a number always giving the same
  log and orders. All 9999 have to match fingerprints of their orders, and of their bark and knots at
  one roll, and so does the grain of five. A save from the first release has to give the same lumber.
- All 9999 logs are tested to be bent, tapered and knotty, with only their dead branches buried.
  Checked every 10 cm, each is within the saw's reach and has no dent. Each has orders that can be
  filled at once, with one for planks, one for beams and one for Select or better.
- On sample and generated logs, runs and their knots match a smooth model, to within 2 mm of a board's
  position. It shares the tree's curves and branches with the code, but not its slices, balls or
  rolling.
- The grain has the right number of rings, and its bark is within 3 mm of the rules'. A board's end
  and faces show the wood that was at that place, and no knot shows on a Clear board. The drawings are
  tested by reading pixels back on a few logs.

## The code

| In site/src | What's there |
|-|-|
| rules/ | The rules, in whole numbers, with no vars or views |
| wood/, order_book.stet | A log's shape, grain, orders and old sawyer's plan, all made from its number |
| mill.stet, survey.stet | The log that's open, and all that's worked out from it |
| pick.stet, drags.stet, history.stet, saves.stet | The picked board, the drag under way, Undo, and the browser's storage |
| presses.stet | The rules for a press, from going down to its click |
| grips.stet, edits.stet, keys.stet, complaints.stet | What drags, buttons and keys do to a plan, and what's said when they can't |
| paint/, places.stet | The drawings, on a 2D canvas, and the points that they share with drags |
| slices.stet, faces.stet, screen.stet | The pictures of wood that canvases draw, and the window's size |
| words.stet, board_source.stet, standing.stet, titled_dialog.stet | Words and parts that several views share |
| app.stet, and each other .stet file | The page, and one part of it each |
| testing/ | What the page's tests share. Each other .tests file is named for its code or its subject. |

The spec functions, wood/model.tests and wood/probe.tests repeat some of the code on purpose, so that
one slip can't change both. Never take a fingerprint again. After changing wood/ or upgrading Stet,
run `slow/same-logs-in-javascript.sh`, which checks the fingerprints in the JavaScript that the page
runs. `stet release` writes the site to site/dist.

The page uses Stet's look, data table, dialogs, toasts, tooltips, shortcuts, icons and undo. It leaves
out extra/gestures and extra/zoomable, which pan and zoom a picture, since every drag here draws, moves
or rolls something. The sawn lumber isn't a data table, since each row is a picture that needs the
whole width. Nor are the orders, since each is a button to drag.
