# The Ice Cream Standoff

This is a one-button game about choosing a spot when your rivals will answer. Your ice cream cart
rolls along a boardwalk, and a press parks it for the hour. Your rivals then move to whatever suits
them, and everyone on the beach buys from the nearest cart. Shade and tide shift the crowd from 10 am
to 6 pm, and you try to have sold the most cones by closing time.

## Run it, and play a day

The game is a web page written in Stet. Run this at the top of the project to serve it.

    stet run --watch

1. Open <http://127.0.0.1:8080/?beach=spit&day=3>. The menu shows day 3 at Pine Spit, which is one of
   three beaches. Choose "Amble", the slowest pace, and press "Start the day".
2. Your cart rolls, and a pink mark shows where it would park. Each towel has the color of the cart
   that its owner would buy from, and a colored line shows how far a rival can move.
3. When the mark is at place 22, press Space, the big "Brake!" button or the beach. After the rivals
   reply, you have 10 cones, Nonna Pia has 32 and Captain Cone has 14. The line under the beach begins
   "You sold 10 cones. Place 1 would have sold 17."
4. Tiles now show what you would have sold at every free place. The best is filled in pink, yours has
   a dark ring that's tied to your cart, and a place that was taken when you braked has that rival's
   color and initial.
5. Press "Next hour" after each hour, and park at 9, 11, 13, 15, 14, 9 and 6. Then press "Close up".
6. The scores are 342, 136 and 154, so the page says "You win by 188 cones!" and gives you two stars.
   Its chart shows who sold what, where the carts stood and how far people had to walk.

To play without timing anything, press "Practice" on the menu. M mutes the bells, and ? shows the help.

## The rules

- **Two carts never share a parking place.** There are 24 places, 20 m apart. If you brake for a
  taken one, you get the nearest free one, and of two that are as near, the one ahead.
- **Each customer buys once an hour, from the nearest cart.** Distance is measured along the beach,
  so it doesn't matter how near the water someone lies. A walk is counted one way.
- **Ties are split evenly.** Of the people who are exactly halfway between two carts, half go to
  each, and an odd one out goes left.
- **Rivals choose their best reachable place from the crowd that's there now.** They move after you,
  one at a time, and don't plan for later turns or hours. Nonna Pia reaches 3 places, Captain Cone 2
  and Zippy 5. They may pass other carts. Of equally good places, a rival takes the nearest and then
  the left one.
- **A brake is final.** A real game never shows the replies beforehand, or takes a brake back.
- **A day earns up to three stars:** for outselling every rival, for selling 85% of what each hour's
  best place would have, and for parking at a best place 4 times. A draw isn't a win.
- **A beach's record is the most stars, and the most cones, of any one day.** The two may come from
  different days. A day counts once you've closed up, in any tab.
- **A day's number decides its tide and its crowd,** so its link gives a friend the same day.
- **Pace doesn't count** in a record or a challenge, which are the same at Amble as at Runaway.

### Practice

In practice the cart doesn't roll, and the heading says "Practice" throughout.

- **"Practice" on the menu** opens its beach and day at 10 am.
- **"Practice from" on any closing screen** opens the hour that's chosen beside it, with the earlier
  ones as they were played. It suggests the hour that fell the most cones short of its best place,
  and of equals the earliest.
- **You try a place by moving the mark.** The left and right arrow keys and buttons move it to the
  next free place on that side, if there is one. Pressing the beach moves it to the nearest place,
  and doesn't park.
- **A try shows exactly what parking there gives,** in practice or in a real game. Each cart is drawn
  where it stands, and an arrow leads to an outline where a rival would move. The bubbles, the towels
  and the line under the beach give the sales after those replies.
- **"Park", or Space,** plays the hour as usual, and only then do the tiles show.
- **"Take back", or Backspace,** leaves the day exactly as it was before the latest parking. It works
  at any moment until closing up, and can be repeated back to 10 am, even through a real day's hours.
- **"Finish as before", or F,** parks each hour that's left where you parked in that hour of the real
  day, and goes straight to the closing. Only a practice that began from a real day's closing has it.
- **A practice closes** with the chart and the goals' figures, but no stars and no challenge. If it
  began from a real day, it compares its sales with that day's. "Replay this day" and "Play a new
  day" start real games.
- **Practice never changes a record or the kept game,** and isn't kept itself. Leaving asks nothing,
  and a reload opens the menu at its beach and day.

### Carrying on

The browser keeps your records, your pace, the sound setting and one unfinished game.

- **The kept game is the one most recently braked in,** in any tab. An hour is kept from the moment
  of braking, so a new day replaces it at its first brake and no sooner.
- **The menu offers "Carry on" at any address,** with that game's beach, day and last hour. It has
  the focus when the address names both that beach and that day.
- **It returns to the end of that hour,** with the same crowds, carts, sales and stars as if the game
  had never been interrupted. After the eighth hour, "Close up" is still to be pressed.
- **Closing up, or confirming "Leave", forgets that game,** but not one that another tab has kept. If
  two tabs play on from the same hour, each has a game of its own from its next brake.

## Finer points

### The mark, and finishing a practice

- The mark starts at your place, or where you had parked if you've just reopened the hour or taken it
  back.
- If a rival has the place that you press, or that finishing aims for, you get the nearest free one,
  and of two the left. Finishing aims for the real day's place again in the next hour.
- A practice remembers its real day even by way of other practices, so "before" is never an earlier
  practice.
- Finishing works at any moment until closing up. Hours that are parked stay as they are, even one
  whose replies are still showing, and the mark counts for nothing. The hours that it plays are
  ordinary ones, so if you've changed nothing, you get exactly the real day.

### Keys and double presses

- During play, Space is the big button wherever the focus is, even on "How to play". Enter presses
  the button that has the focus. A key that's held down counts once.
- For 0.7 s after a press closes a dialog or dismisses a notice, the page ignores the same key, or a
  press within 50 pixels of the first. Any other press works at once.
- For 0.4 s after you carry on or open a practice, or until the mark moves, the big button does
  nothing. Nor does the second half of a double click on the beach or on practice's buttons.
- The buttons under the closing chart are disabled for their first 0.7 s.
- The big button does nothing while your cart is parking, the cones are selling or the crowd is moving.

### Links, Back and Forward

- The menu names its day, and "Another day" draws a different one. Once you start, or choose a beach
  or a day, the address names what's on the screen, and Back gains no step.
- A link whose beach can't be read opens Gull Cove, and one whose day can't opens a random day. The
  menu says which part it was and what it shows instead, until you start or choose anything, even a
  pace. A part that's left out is filled in the same way, with no warning.
- Back or Forward to a real game in play shows the menu, as a reload does, since the game may have
  gone on or ended. "Carry on" is the way back in, so a game that couldn't be saved is lost. A
  practice or a closing screen comes back as it was, if the browser has kept the page.

### Saves that fail or are damaged

- If a brake can't be saved, as when the browser's storage is full, the page says so. That game isn't
  kept until a brake can be, so that carrying on never takes one back. Any other kept game stays.
- If a record can't be saved, its closing screen says so. That tab shows the record until a reload,
  and tries again whenever it closes up a real day.
- A kept game that can't be read, or couldn't have been played, isn't offered.
- A saved record with fewer than 0 cones, or stars outside 0 to 3, counts as none, for that beach alone.

### Windows and phones

- With a mouse and the usual size of text, the beach and the controls of play or practice all show
  without scrolling in any window that's at least 345 by 520 pixels, or 560 by 280.
- On an upright phone the big button is at the bottom, and the beach takes the height that's left,
  with all 24 places in view. If there's room, its figures are twice the size, and the tiles take two
  rows, with the even places below. On a laptop, the beach gives up only the height that the menu needs.
- Every cell and heading of the closing table can be read in full, in any window from 320 pixels wide.
  In a narrow one each hour is a card, and in a wider one the table may scroll sideways.
- The notice that a link was copied never covers a button.

## Known limits

- **It has only been tried in Chromium,** with touch emulated, and Stet's pages are experimental.
- **No day is promised to be winnable.** On some, even each hour's best place won't outsell a rival.
- **A new day replaces the kept game without asking.** So Space to start and Space to brake can cost
  you eight hours that weren't closed up, and they set no record.
- **Finishing doesn't say when a rival made it park elsewhere,** so more hours may differ from the
  real day than you changed.
- **If one record can't be read at all,** they start afresh on every beach, with no warning.
- **Once you dismiss the notice of an unsaved brake,** it isn't repeated until a save has worked.
- **On the smallest touch screens, play doesn't quite fit.** The buttons run up to about 20 pixels
  off the bottom, as at 320 by 520, 375 by 548, 390 by 540 and 560 by 280. They can still be pressed.
- **Under 345 pixels wide,** the longest words about the weather are cut off and the page scrolls
  sideways, which can push the big button just off the bottom. The Riviera's closing scores spill
  out of their boxes.
- **With larger text in the browser,** play may not fit even a laptop's window, and has to be scrolled.
- **In high contrast,** the chosen beach's name can't be read, and the chart's key and the scores lose
  their colors. So nothing says which color is whose, or tells "Average" from "Least possible".

## What's proved

These hold for any crowd, and for any number of carts that a beach can have. They're proved of the
code that works out a day, and not of the page that shows it.

- **Parking, buying, ties and the rivals' replies follow the rules above.** Your parking moves no
  rival, and no rival moves you. No cone is lost or counted twice.
- **A day holds together.** It starts with nothing sold, and each hour starts with the carts where
  the last one left them. Parking changes neither the crowds nor an earlier hour, and is refused only
  at a rival's place or after the eighth hour.
- **A beach, a day's number and your parkings give that very day back,** which is how a game is
  carried on. Parkings that couldn't have been played give no day.
- **Practice is true to the game.** You can try a place just when you could park there, and the try is
  exactly the hour that parking gives. Taking back, reopening an hour and finishing as before each
  give the day that's described above. The arrows' next place and the suggested hour are right too.
- **The tiles are right.** Each place that was open to a cart is listed once, with what it would have
  sold. No free place would have sold you more than the one that's named as your best.
- **The chart's figures are those of the hour as it was played,** for the sales, the carts' places,
  your best place, and the total and the longest walk.
- **A win, a draw, the margin and the stars follow from the sales.** Adding a day to a record leaves
  the greater stars and the greater cones, and never a sum.

Two things are proved of the page itself.

- **Only closing up adds to a record, and only a brake keeps a game.** The page asks to forget a game
  only at closing up, leaving or braking. It does each of these only after checking that the game
  isn't a practice.
- **Only "Take back" and "Practice from" reopen an hour.**

A few more things are checked as the page runs, and breaking one would be a panic. A beach's carts
have to start in different places, and each rival has to have a reach. You can't be shown selling more
than your best place would, and a new record needs 0 to 3 stars and 0 cones or more. The page can only
ask about a rival that exists, reopen an hour that's been played, try a place that's free, and finish
by a real day that has all eight hours.

## What's only tested

- **The page shows what the rules work out.** A whole day on each beach is compared, turn by turn and
  then in the chart and its table, with a plain model that shares no code with the rules.
- **Your presses do what's described here.** That covers which place a rolling cart brakes for, where
  the mark starts and which place a press means, keys, double presses, links, Back and Forward.
- **The page knows a practice from a real game.** A real game shows no try and refuses "Take back",
  and a practice remembers the right real day.
- **Your game and your records are saved and read back,** with several tabs, full storage and damaged
  saves. Only the right game is forgotten, and a brake forgets one only when it can't be saved.
- **The crowd follows the shade and the tide,** and everyone has a dry spot of their own.
- **The other figures are right.** Those are the three rivals' reaches, the headline's words, and the
  chart's count of the crowd, its averages, the whole day's walk and the least possible walk.
- **The page fits the window.** Play and practice are tried at over 120 sizes, with a mouse and the
  usual size of text. The closing table is tried by touch too.

No test listens to the bells, looks at pixels, or has the browser refuse to copy a link.

## The code

    stet prove          # proves the claims
    stet test           # runs the tests, most of them in Chromium
    stet test --scripts # runs test/back.py too, which needs Python 3
    stet release        # writes the site to site/dist

The code is in site/src, where a file's tests and styles have its name. The page tests share
helpers.tests, the plain model is model.tests, and site/style.css lays out the page as a whole.

| Part | Files |
|-|-|
| The rules, with no vars or views | boardwalk, market, rivals, hour, day, roll, summary, stars |
| The beaches and their crowds | beaches, weather, crowd |
| The state | game, links |
| What the browser keeps | settings, records, kept, stored |
| Keys and presses | keys, double_press |
| The picture | picture, stage, scenery, carts, people, chalk |
| The screens | app, menu, dock, scores, commentary, closing, chart, ledger, help, bells |

The page uses Stet's look, icons, dialog, tooltips, shortcuts and data table. It leaves out the tabs
widget, since the chart's three panels are meant to be read side by side, and toasts, since a toast
in any corner can be scrolled over the closing screen's buttons. It leaves out extra/undo, since a day
already holds its earlier hours, even those from a real game, and the menus widget's Select, since
the browser's own does for eight plain hours. The chart is drawn by hand, as this copy of Stet has no
part for charts.
