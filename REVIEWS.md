# Reviews

## 2027-01-09, of fba9b92

Four bugs, none of them in the rules. All were seen in the built page, in Chromium, with touch
emulated. No real phone or other browser was tried.

### Bugs, worst first

**1. After a brake that couldn't be saved, leaving or closing up erases another tab's game.**

- Input: fill the browser's storage, open `?beach=spit&day=3`, start and brake. The page says that it
  couldn't save. Free the storage. In a second tab, brake in `?beach=cove&day=8`, and close that tab.
  A new tab now offers that game. In the first tab, press "Choose a beach" and "Leave".
- Right: Gull Cove is still offered, and Pine Spit isn't. README.md says that leaving or closing up
  "forgets that game, but not one that another tab has kept". That's what happens if no save failed.
- Seen: the Gull Cove game is gone for good, with no warning. "Close up" erases it too, if the brake
  that failed was the eighth.
- With just one tab, and the storage still full, the game that should go stays. After "Leave" or
  "Close up" the menu offers to carry it on until a reload, and it can be closed up again.
- `set_storage_full` shows the two-tab "Leave" in a page test.

**2. After a record that couldn't be saved, a later one is lost without warning.**

- Input: close up Pine Spit with the storage full, so that the page says that it couldn't save. Free
  the storage and dismiss the notice. In a second tab, close up a day at The Riviera. In the first
  tab, play a whole day at Gull Cove and close up. Reload.
- Right: Gull Cove and The Riviera both have a record, since "a day counts once you've closed up" and
  there was room. Without the second tab, Gull Cove's is saved, and so is Pine Spit's.
- Seen: there's no notice at the Gull Cove closing, and the menu shows its record and Pine Spit's, but
  not The Riviera's. After the reload there's only The Riviera's.

**3. A double press that closes a dialog also brakes the cart.**

- Input: while the cart rolls in a real game, press "Choose a beach" and double-click "Keep selling",
  at 1280 by 800. Or open "How to play" and double-tap "Got it", at 390 by 844 or 844 by 390.
- Right: the dialog closes and the cart rolls on. The player never asked to brake, a brake can't be
  taken back, and the page ignores the second half of a double press on its other buttons.
- Seen: the cart parks wherever it happens to be, and the hour is played and kept. In a new day's
  first hour that replaces the kept game: Pine Spit at 4 pm became Gull Cove at 10 am.

**4. Play doesn't fit some of the windows that README.md promises, mostly on a touch screen.**

- Input: start `?beach=riviera&day=3` on a touch screen. With a mouse, this hour fits all of these
  windows.
- Right: "the beach and the controls all show without scrolling" from 320 by 520 or 560 by 280. The
  ticket's case 7 asks the same of practice at 560 by 280.
- Seen: the big button runs off the bottom, by 10 pixels at 320 by 520, 12 at 375 by 548, 19 at 390
  by 540 and 9 at 560 by 280. It can still be pressed. In a practice from a real day at 560 by 280,
  all five buttons run 4 pixels off.
- With touch or a mouse, on day 1 at 1 pm, "Scorching, tide coming in" is cut off in a window under
  345 wide, and the page scrolls sideways. At 340 by 520 with a mouse, the scroll bar then pushes the
  big button 2 pixels off.

### For the owner to decide

- **"Finish as before" doesn't say when it parked somewhere else,** which is README.md's open question.
  After the ticket's real day, practice from 10 am, park at 10 and press F. It parks at 8 and 12 where
  the real day had 9 and 13, and says "154 cones fewer than on the real day". That reads as the cost
  of one changed hour, though three differ.
- **During play, Space is the big button wherever the focus is.** Someone who tabs to "Finish as
  before" and presses Space parks instead. On "How to play" in a real game, it brakes for good. Enter
  presses the focused button.
- **One unreadable record hides every beach's,** and the next closing starts them afresh, with no
  warning. It took a save that was edited by hand, and the old text stays in `records.unread`.

### Tried, and found right

- Twelve days across the three beaches, by mouse and touch, against a new model that reads the crowd
  from the towels: 384 tries, the closing's sales, places, best sales and walks, and 72 finishes from
  random hours, one practice after another. No practice changed what was stored.
- 600 days on each beach have the whole crowd, each on a dry spot of their own.
- Sixteen odd links, blocked storage, a refused clipboard, a plain http address, F with Caps Lock or
  a modifier, and double taps on "Practice", "Practice from" and "Finish as before".
- 597 window sizes in several states of play, which found only bug 4.
