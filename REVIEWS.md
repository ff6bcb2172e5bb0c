# Reviews

## 2027-01-09, of e40e274

I drove the built page in Chromium, by mouse, keys and emulated touch, in windows from 360 to 1280 px
wide. A board is written as (left, top, width, height).

These held up:

- The Split ticket's seven cases, and S after using a slider, the tally, a dialog or Remove.
- 800 random steps on logs 1, 2, 4233 and 9999. After each, a separate model checked the blade's gap,
  the prices, the best sharing and the total, and any split with its Undo and Redo. It took lengths
  and grades from the tally, so it didn't check those.
- One try: "Not yet", a double tap or a held Enter on "Saw the log", and a split in another tab while
  the question is open, all left the log whole. A second tab couldn't split a sawn log.
- A typed size followed by each kind of drag, boards that miss the log, and 40 boards with 1,000
  sawn logs in storage.

### Bugs, worst first

**1. On a tablet, stepping on from a sawn log wipes off the next log's plan.**

- *Input.* At 768 × 1024, put three boards on log 2. Go back to log 1, add a board and saw it. Now tap
  "Next log" twice in the same spot, half a second apart, to get to log 3.
- *Right answer.* Log 3 opens, and log 2 keeps its plan, as at 390 × 800 and 1280 × 800. Looking
  through the logs shouldn't destroy saved work.
- *What it did.* After the first tap, "Wipe off" is where "Next log" was, so the second tap erases
  log 2's boards and saves that. There's no question or notice, and log 2 looks as if it had never
  been worked on. Undo helps until the player goes on to log 3, and then the plan is gone for good.
- It also happens at widths of 545, 600, 820 and 960, on a phone held sideways (844 × 390), and with
  a mouse. A quick double tap or double click is ignored, but taps 0.4 seconds or more apart aren't.

**2. Just after a size is typed, a click on Split can do nothing, and say nothing.**

- *Input.* At 1280 × 800, on log 1 at 0°, pick the only board, (9, -16, 3, 25). Type 9 in Width,
  without Enter. With a mouse, click Split 8 px below its top edge.
- *Right answer.* (9, -16, 4, 25) and (14, -16, 4, 25), for $136, as a click on the button's middle
  gives. The ticket says that Split "says why whenever it does nothing to a picked board".
- *What it did.* The board became 9 × 25 and wasn't split, for $81, with no notice. The tools jumped
  10 px down while the mouse button was held.
- Copy and Remove lose clicks too. At 134°, with (-5, -9, 3, 15), (23, -16, 3, 28), (3, -8, 19, 12) and
  (-1, -9, 3, 15), type 7 as board 1's width. The tools then jump 15 px, and a click 13 px down any of
  those three 32 px buttons is lost.

**3. On a phone held sideways, notices cover the picked board's tools.**

- *Input.* At 800 × 360, open the page with one damaged saved log, and pick a board that's 4 cm thick.
  Scroll until the tools are at the middle of the window, with the log above them, and tap Split.
- *Right answer.* The tools stay clear. The ticket asks for that "on a phone as well", and README.md
  says that they do.
- *What it did.* Split's complaint sat on top of the damage notice, and covered the lower 26 px of the
  44 px row, across Height, Turn, Split, Copy and Remove. At 844 × 390 it covers 11 px.

### For the owner to decide

README.md names the first four, and I saw each one happen.

- **Should "Wipe off" ask first, or Undo last longer?** A wiped plan can't be had back after a change
  of log, or once another tab adds a board to some other log. That's what makes bug 1 lose work.
- **Should a crash give a second try?** I killed the browser 7 seconds after sawing. At the next visit
  the log was whole, with its plan still on it.
- **Should a log be sawn when it can't be saved?** With storage full, a split and the sawing both went
  ahead under a notice, for $234. A reload gave the whole log, with the earlier $184 plan.
- **Should a save that's cut short lose every log?** With its last three characters gone, even the
  first log's entry, which was intact, was dropped. The notice says "some" of the logs.
- **Should Turn refuse when there's no room nearby?** With `full_plan` from sawyer.tests, turning
  board 2 throws it from the middle of the log to (15, -21, 26, 4), where it's never inside the bark,
  and the total falls from $418 to $360. A second Turn takes it farther off. Undo brings it back.
- **Should S work from a size field?** After typing a size and Enter, the field keeps the focus, so S
  does nothing and doesn't say why.

## 2027-01-09, a second look, of 40e1b6d

The code is as it was above, so those three bugs stand. I looked where that review didn't, in the
built page in Chromium, by mouse, keys and emulated touch.

These held up:

- Lengths and grades. 1,500 random boards on 60 rolled logs all matched a separate smooth model, to
  within 1.5 mm of position. It took only each tree's curves and branches from the program. I sawed
  12 of those logs, and their 300 pieces had the tally's lengths, grades and prices.
- Going Back to the page after another tab had changed the log, sawn it or opened another.
- Storage that's blocked, cleared while the page is open, or full and then freed. Sawing while offline.
- 300 random gestures with one or two fingers, with keys and cancels in the middle. After each, the
  roll and the boards' sizes on the page were those that were saved.
- Odd text in the log's number and a size, and keys after a button is disabled or a row is removed.
- Six windows from 320 × 568 to 1920 × 600, in which nothing scrolled sideways, before or after sawing.

### Bugs, worst first

The first two start on log 1 at 134°, with (23, -16, 3, 28), (-1, -9, 3, 15), (-5, -9, 3, 15) and
(3, -8, 19, 12). Those fill all three orders, for $234.

**4. With the page scrolled down to the tally, a tap that picks a board also moves it.**

- *Input.* On a touch phone of 390 × 800, tap board 1. Swipe to the foot of the page, where the boards
  and the tally are both in sight. Tap board 2 and then board 1, each for a tenth of a second, with
  the finger slipping 1 px sideways.
- *Right answer.* Each is picked in turn, and the plan stays as it was. README.md says that "a finger
  may slip 10 pixels in the first 0.3 seconds of a touch without moving anything".
- *What it did.* At each tap the page jumped 14 px, and the board moved 4 cm. Board 2 went to
  (-1, -13) and board 1 to (23, -12), and the total fell to $208. There was no notice, and a reload
  kept both moves. Nothing moves if the page isn't scrolled, or if the finger doesn't slip at all.
- At 820 × 1180, pick board 2, swipe to the foot and tap board 4. It moves to (3, -12), and the
  Mantelpiece order is lost, for $216. A tap on bare wood there draws a 2 × 5 board instead.
- A mouse does it too. At 940 × 1000, the same click moves board 4 by 2 cm and loses that order.

**5. After a log's number is typed without Enter, a button acts on a log that wasn't on the screen.**

- *Input.* Log 2 has (0, 0, 10, 10) at 20°. On log 1, on a touch phone of 390 × 800, type 2 as the
  log's number, without Enter. Drag board 4 down and back, and then tap "Saw the log" and "Saw it".
- *Right answer.* Either log 2 opens before anything more is done, or the button acts on the log that
  was showing when it was pressed. There's only one try at each.
- *What it did.* The page said "Larch, no. 2", but went on showing log 1 and saving the drags to it.
  The tap on "Saw the log" then opened log 2 behind the question, and the yes sawed log 2. The
  question does give log 2's "1 board, worth $22", but it doesn't name the log.
- Tap "Wipe off" after typing, and it erases log 2's plan, which was never shown, without a word.
  Log 1's is kept. Undo after one such drag opens log 2, and the drag can no longer be undone.
- With a mouse at 1280 × 800, "Wipe off" and "Saw the log" also go to log 2.

**6. Copy ignores a second click that comes within about half a second.**

- *Input.* On log 1 at 134°, pick the only board, (-5, -9, 3, 15). Click Copy three times, 0.4 seconds
  apart, as for an order of four boards.
- *Right answer.* Four boards, for $91, as three presses of C give. The ticket says that each tool
  "says why whenever it does nothing to a picked board".
- *What it did.* Three boards, for $82, and no notice. Clicks 0.15 seconds apart gave two boards, and
  0.6 seconds apart gave all four. It's the same by touch at 390 × 800. The rack, Undo, Split and
  Turn count quick clicks.

### For the owner to decide

- **Do two tabs need a lock?** README.md names this gap. When two tabs rolled different logs at the
  same instant, one roll was lost in 15 of 20 tries. At 50 ms apart, none was, so one player is
  unlikely to meet it.
