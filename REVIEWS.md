# Reviews

## 2027-01-09, of fba9b92

Four bugs, none of them in the rules. All were seen in the built page, in Chromium, with touch
emulated. No real phone or other browser was tried.

### Bugs, worst first

**1. After a brake that couldn't be saved, leaving or closing up erases another tab's game.**

- Input: fill the browser's storage, open `?beach=spit&day=3`, start and brake. The page says that it
  couldn't save. Free the storage. In a second tab, brake in `?beach=cove&day=8`, and close that tab.
  A new tab now offers that game. In the first tab, press "Choose a beach" and "Leave".
- Right: Gull Cove is still offered, and Pine Spit isn't. README.md says that leaving or closing up
  "forgets that game, but not one that another tab has kept". That's what happens if no save failed.
- Seen: the Gull Cove game is gone for good, with no warning. "Close up" erases it too, if the brake
  that failed was the eighth.
- With just one tab, and the storage still full, the game that should go stays. After "Leave" or
  "Close up" the menu offers to carry it on until a reload, and it can be closed up again.
- `set_storage_full` shows the two-tab "Leave" in a page test.

**2. After a record that couldn't be saved, a later one is lost without warning.**

- Input: close up Pine Spit with the storage full, so that the page says that it couldn't save. Free
  the storage and dismiss the notice. In a second tab, close up a day at The Riviera. In the first
  tab, play a whole day at Gull Cove and close up. Reload.
- Right: Gull Cove and The Riviera both have a record, since "a day counts once you've closed up" and
  there was room. Without the second tab, Gull Cove's is saved, and so is Pine Spit's.
- Seen: there's no notice at the Gull Cove closing, and the menu shows its record and Pine Spit's, but
  not The Riviera's. After the reload there's only The Riviera's.

**3. A double press that closes a dialog also brakes the cart.**

- Input: while the cart rolls in a real game, press "Choose a beach" and double-click "Keep selling",
  at 1280 by 800. Or open "How to play" and double-tap "Got it", at 390 by 844 or 844 by 390.
- Right: the dialog closes and the cart rolls on. The player never asked to brake, a brake can't be
  taken back, and the page ignores the second half of a double press on its other buttons.
- Seen: the cart parks wherever it happens to be, and the hour is played and kept. In a new day's
  first hour that replaces the kept game: Pine Spit at 4 pm became Gull Cove at 10 am.

**4. Play doesn't fit some of the windows that README.md promises, mostly on a touch screen.**

- Input: start `?beach=riviera&day=3` on a touch screen. With a mouse, this hour fits all of these
  windows.
- Right: "the beach and the controls all show without scrolling" from 320 by 520 or 560 by 280. The
  ticket's case 7 asks the same of practice at 560 by 280.
- Seen: the big button runs off the bottom, by 10 pixels at 320 by 520, 12 at 375 by 548, 19 at 390
  by 540 and 9 at 560 by 280. It can still be pressed. In a practice from a real day at 560 by 280,
  all five buttons run 4 pixels off.
- With touch or a mouse, on day 1 at 1 pm, "Scorching, tide coming in" is cut off in a window under
  345 wide, and the page scrolls sideways. At 340 by 520 with a mouse, the scroll bar then pushes the
  big button 2 pixels off.

### For the owner to decide

- **"Finish as before" doesn't say when it parked somewhere else,** which is README.md's open question.
  After the ticket's real day, practice from 10 am, park at 10 and press F. It parks at 8 and 12 where
  the real day had 9 and 13, and says "154 cones fewer than on the real day". That reads as the cost
  of one changed hour, though three differ.
- **During play, Space is the big button wherever the focus is.** Someone who tabs to "Finish as
  before" and presses Space parks instead. On "How to play" in a real game, it brakes for good. Enter
  presses the focused button.
- **One unreadable record hides every beach's,** and the next closing starts them afresh, with no
  warning. It took a save that was edited by hand, and the old text stays in `records.unread`.

### Tried, and found right

- Twelve days across the three beaches, by mouse and touch, against a new model that reads the crowd
  from the towels: 384 tries, the closing's sales, places, best sales and walks, and 72 finishes from
  random hours, one practice after another. No practice changed what was stored.
- 600 days on each beach have the whole crowd, each on a dry spot of their own.
- Sixteen odd links, blocked storage, a refused clipboard, a plain http address, F with Caps Lock or
  a modifier, and double taps on "Practice", "Practice from" and "Finish as before".
- 597 window sizes in several states of play, which found only bug 4.

## 2027-01-09, a second look, of 0c06915

The code is the same as above, so those four bugs stand. Here are three more, and again none is in the
rules. All were seen in the released page, in Chromium, with touch and high contrast emulated.

### Bugs, worst first

**5. In a single tab, Back takes back brakes, and the next brake loses the later hours.**

- Input: open `?beach=spit&day=3`, start, and play 10 am. In that same tab, open the bare address, as
  a bookmark would. Press "Carry on" and play to the end of 3 pm. Press the browser's Back.
  Press "Next hour" and brake. Reload.
- Right: the six hours stand. Back could show 3 pm, or the menu with "Carry on". README.md says that
  a real game never "takes back a brake". It lets two tabs each have a game of their own, but this
  player had one tab and one game.
- Seen: Back shows the live game at the end of 10 am, with no notice and no "Carry on". The brake
  replaces the six kept hours with two, and the menu then offers "Pine Spit, day 3, 11 am".
- Back also brings back a game that has been closed up, with its cart rolling at 11 am. A brake keeps
  it again as an unfinished game.
- It needs a browser that restores the old page on Back without loading it again, as Chromium did.

**6. On a tablet, or a phone on its side, the closing table cuts off most of its place numbers.**

- Input: on a touch screen at 844 by 390 or 820 by 1180, close up the ticket's real day at Pine Spit.
  Open "The figures, hour by hour".
- Right: the 10 am row reads "10 at place 22", "32 at place 11" and "14 at place 17", as it does with
  a mouse. The table is the only thing at closing that gives the places as numbers.
- Seen: it reads "10 at place…", "32 at place…" and "14 at place…". Of the 32 cells that name a place,
  26 have lost it: all those where the cones and the place both have two digits. Tapping a cell
  doesn't show the rest.
- It happens on all three beaches, at 800 by 900, 932 by 430 and 1366 by 650 too. The table is whole
  at the five widths tried up to 768, at 1180 by 820 and 1280 by 800, and always with a mouse.

**7. In high contrast, the chart has no key, and the chosen beach's name can't be read.**

- Input: turn on forced colors, as Windows' contrast themes do, either dark or light. Look at the
  menu, and then close up any day.
- Right: the names can be read, and the chart says which color is whose.
- Seen: the chosen beach's name is black on near black, or white on near white. At closing, the bars
  and carts keep their colors, but the key and the scores lose theirs. So nothing ties a color to a
  seller, or tells "Average" from "Least possible".

### For the owner to decide

- **Space twice can replace a whole day, unasked.** With eight hours kept but not closed up, open the
  bare address. "Start the day" has the focus, so Space starts a random day, and Space again brakes.
  The eight hours are gone, and set no record. That's README.md's rule, but "Leave" asks first for as
  little as one hour.
- **Does the promise that play fits the window cover larger text?** With the browser's font size at
  20 in place of 16, The Riviera's first review puts the big button 70 pixels below a window of 1366
  by 650. At 24 it's 124 below one of 1280 by 720. The page scrolls to it, and the top goes out of view.
- **The Riviera's closing scores spill out of their boxes** at 320 and 340 wide, so that "Captain Cone"
  nearly meets "Zippy". They can still be read.

### Tried, and found right

- All 9,999 days on each beach have the whole crowd in every hour, each on a dry spot of their own.
- Pressing each free place in practice, in 11 windows from 320 by 520 to 3840 by 2160.
- A press outside "How to play" doesn't reach the game, and nor does Space behind "Leave before
  closing?". Double presses on "Leave", "Choose a beach" and "How to play" do no harm, and nor does a
  double tap on "Practice from" with the processor slowed sixfold.
- Back from another site to a game that hasn't moved on, and Back to a menu, which shows the newer
  record and sound setting. A script that's slow to load, and links with `/index.html`, `//` or `#`.
- The menu and the help at 58 sizes, with nothing cut off sideways. The dark closing screen. The bells
  start notes when they're on, and none when they're muted.
- 4,109 random keys, presses and resizes, with the clock sped up. There was no panic, and no practice
  changed the kept game or a record.
