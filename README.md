# The Ice Cream Standoff

A one-button game about where to park. Your ice cream cart rolls along a boardwalk, and a press
parks it for the hour. Your rivals then move to whatever suits them, and everyone on the beach buys
from the nearest cart. Shade and tide shift the crowd from 10 am to 6 pm, and the closing chart shows
who sold what, where the carts stood and how far people had to walk.

## Playing

Choose one of three beaches and a pace, and start the day. Press Space, the Brake button or the beach
to park at the pink mark. Each towel has the color of the cart that its owner would buy from, and a
colored line shows how far a rival can move. After each hour, tiles show what you would have sold at
every free place. The best is filled in pink, yours has a dark ring that's tied to your cart, and a
place that was taken when you braked has that rival's color and initial. M mutes the bells, and ?
shows the rules. During play, Space is the big button wherever the focus is, and Enter presses the
button that has the focus.

A double press that closes a dialog, or dismisses a notice, does nothing else. For 0.7 s afterward,
the page ignores the same key, or a press within 50 pixels of the first. Any other press works at once.

A day's number decides its tide and its crowd, so a link such as `?beach=spit&day=3` gives a friend
the same day. The menu names its day, and "Another day" draws a different one. Once you start, or
choose a beach or a day, the address names what's on the screen, and Back gains no step.

A link whose beach can't be read opens Gull Cove, and one whose day can't opens a random day. The
menu says which part it was and what it shows instead, until you start or choose anything, even a
pace. A part that's left out is filled in the same way, with no warning.

The browser keeps your stars, your best sales, your pace, the sound setting and one unfinished game.

With a mouse and the usual size of text, the beach and the controls of play or practice all show
without scrolling in any window that's at least 345 by 520 pixels, or 560 by 280. For other screens,
see [Known limits](#known-limits). On an upright phone the big button is at the bottom, and the beach
takes the height that's left, with all 24 places in view. If there's room, its figures are twice the
size, and the tiles take two rows, with the even places below. The notice that a link was copied
never covers a button. On a laptop, the beach gives up only the height that the menu needs.

Every cell and heading of the closing table can be read in full, in any window from 320 pixels wide.
In a narrow one each hour is a card, and in a wider one the table may scroll sideways.

    stet run --watch    # serves it at http://127.0.0.1:8080
    stet prove          # proves the claims
    stet test           # runs the tests, some of them in Chromium
    stet test --scripts # runs test/back.py too, which needs Python 3
    stet release        # writes the site to site/dist

The page is written in Stet, whose pages are experimental. It has only been tried in Chromium.

## Practice

In practice the cart doesn't roll. You try a place, see the replies, park, and take it back if you
like. The heading says "Practice" throughout.

- **"Practice" on the menu** opens its beach and day at 10 am.
- **"Practice from" on any closing screen** opens the hour that's chosen beside it, with the earlier
  ones as they were played. It suggests the hour that fell the most cones short of its best place,
  and of equals the earliest.
- **The mark starts at your place,** or where you had parked if you've just reopened the hour or
  taken it back. The left and right arrow keys and buttons move it to the next free place on that
  side, if there is one. As with any shortcut, a key that's held down counts once.
- **Pressing the beach moves the mark** to the nearest place, and doesn't park. If that's taken, it
  goes to the nearest free one, and of two the left.
- **A try shows exactly what parking there gives,** in practice or in a real game. Each cart is drawn
  where it stands, and an arrow leads to an outline where a rival would move. The bubbles, the towels
  and the line under the beach give the sales after those replies.
- **"Park", or Space,** plays the hour as usual, and only then do the tiles show. It waits 0.4 s after
  a practice opens, or until the mark moves, so that a double press can't park.
- **"Take back", or Backspace,** leaves the day exactly as it was before the latest parking. It works
  from that parking until the next one or closing up, and can be repeated back to 10 am, through
  hours that came from a real day too.
- **"Finish as before", or F,** parks each hour that's left where you parked in that hour of the real
  day, and goes straight to the closing. It's there in any practice that began from a real day's
  closing, even by way of other practices, and nowhere else. "Before" is never an earlier practice.
- **Finishing works at any moment until closing up.** Hours that are parked stay as they are, even one
  whose replies are still showing, and the mark counts for nothing. The hours that it plays are
  ordinary ones, so if you've changed nothing, you get exactly the real day.
- **If a rival is in the real day's place,** finishing takes the nearest free one, and of two the
  left, with no notice. The next hour aims for the real day's place again.
- **A practice closes** with the chart and the goals' figures, but no stars and no challenge. If it
  began from a real day's closing, even by way of other practices, it compares its sales with that
  day's. "Replay this day" and "Play a new day" start real games.
- **Practice never changes a record or the kept game,** and isn't kept itself. Leaving asks nothing,
  and a reload opens the menu at its beach and day.
- **A real game never shows a try or takes back a brake.**

## Carrying on

- **The kept game is the one most recently braked in,** in any tab. An hour is kept from the moment
  of braking, so a new day replaces it at its first brake and no sooner, without asking.
- **The menu offers "Carry on" at any address,** with that game's beach, day and last hour. It has
  the focus when the address names both that beach and that day.
- **It returns to the end of that hour,** with the same crowds, carts, sales and stars as if the game
  had never been interrupted. After the eighth hour, "Close up" is still to be pressed.
- **Back or Forward to a real game in play shows the menu,** as a reload does, even if the browser has
  kept the old page. The game may have gone on or ended since, so "Carry on" is the way back in, and
  a game that couldn't be saved is lost. A practice or a closing screen comes back as it was, if the
  browser has kept it.
- **Carrying on never takes back a brake.** If a brake can't be saved, as when the browser's storage
  is full, the page says so, and that game isn't kept until one can be. Any other kept game stays.
  Once it's dismissed, that notice isn't repeated until a save has worked.
- **Closing up, or confirming "Leave", forgets that game,** but not one that another tab has kept. If
  two tabs play on from the same hour, each has a game of its own from its next brake.
- **A kept game that can't be read, or couldn't have been played, isn't offered.**

## The rules

- **Two carts never share a parking place.** There are 24 places, 20 m apart. If you brake for a
  taken one, you get the nearest free one, and of two that are as near, the one ahead.
- **Each customer buys once an hour, from the nearest cart.** Distance is measured along the beach,
  so it doesn't matter how near the water someone lies. A walk is counted one way.
- **Ties are split evenly.** Of the people who are exactly halfway between two carts, half go to
  each, and an odd one out goes left.
- **Rivals choose their best reachable place from the crowd that's there now.** They move after you,
  one at a time, and don't plan for later turns or hours. Nonna Pia reaches 3 places, Captain Cone 2
  and Zippy 5. They may pass other carts. Of equally good places, a rival takes the nearest and then
  the left one.
- **A day earns up to three stars:** for outselling every rival, for selling 85% of what each hour's
  best place would have, and for parking at a best place 4 times. A draw isn't a win.
- **A beach's record is the most stars, and the most cones, of any one day.** The two may come from
  different days. A day counts once you've closed up, in any tab.
- **If a record can't be saved,** as when the browser's storage is full, its closing screen says so.
  That tab shows it until a reload, and tries again whenever it closes up a real day.
- **A saved record with fewer than 0 cones, or stars outside 0 to 3, counts as none,** for that beach
  alone. Records that can't be read at all start afresh, on every beach and with no warning.
- **Pace doesn't count** in a record or a challenge, which are the same at Amble as at Runaway.
- **No day is promised to be winnable.** On some, even each hour's best place won't outsell a rival.

## Known limits

- **On the smallest touch screens, play doesn't quite fit.** The buttons run up to about 20 pixels
  off the bottom, as at 320 by 520, 375 by 548, 390 by 540 and 560 by 280. They can still be pressed.
- **Under 345 pixels wide,** the longest words about the weather are cut off and the page scrolls
  sideways, which can push the big button just off the bottom. The Riviera's closing scores spill
  out of their boxes.
- **With larger text in the browser,** play may not fit even a laptop's window, and has to be scrolled.
- **In high contrast,** the chosen beach's name can't be read, and the chart's key and the scores lose
  their colors, so nothing says which color is whose.

## What's proved

These hold for any crowd, and for any number of carts that a beach can have. They're proved of the
rules alone. That the page gives the rules the right facts, draws their answers, and saves and reads
back your game and your records is only tested.

- **Parking.** No two carts are ever in the same place. You get the free place that's nearest the one
  you brake for, and of two the one ahead. That moves no rival, and no rival moves you off it.
  (`boardwalk.stet`, `hour.stet`)
- **Buying.** Each hour, everyone buys once from the nearest cart, and their walk is the distance to
  it. Of the people halfway between two neighboring carts, the left one gets as many as the right or
  one more. A cart's total is the cones that were bought from it, with none lost or counted twice.
  (`market.stet`, `crowd.stet`, `day.stet`)
- **Rivals.** A rival takes the free place within its reach that wins the most of this hour's crowd,
  with the other carts where they are at its turn. Of equally good places it takes the nearest and
  then the left one, so it moves only if it gains. (`rivals.stet`, `hour.stet`, `day.stet`)
- **The day.** It starts with nothing sold, and each hour starts with the carts where the last one
  left them. Parking changes neither the crowds nor an earlier hour, and is refused only at a rival's
  place or after the eighth hour. (`day.stet`)
- **Carrying on.** A day's beach, its number and your parkings give that very day back, with the same
  crowds, carts and sales. No parking is added or dropped, and a list that couldn't have been played
  gives no day. (`day.stet`)
- **Trying and taking back.** You can try a place just when you could park there, and the try is
  exactly the hour that parking gives. Taking back leaves the day exactly as it was before that
  parking, and reopening any hour keeps the earlier ones. (`day.stet`)
- **Finishing as before.** The hours that are parked stay. Each of the rest is at the real day's place
  if that's free, and otherwise at the nearest free one, and of two the left. You get the very day
  that parking there by hand makes, and if you've changed nothing, exactly the real day. (`day.stet`)
- **The mark and the suggested hour.** A step left or right finds the nearest free place on that side,
  if there is one. The hour that's suggested for practice fell the most cones short of its best place,
  and is the earliest of equals. (`boardwalk.stet`, `summary.stet`)
- **The tiles.** Each place that was open to a cart is listed once, with what it would have sold. A
  rival's list has the place that it took, and none that's better. No free place would have sold you
  more than the one that's named as your best. (`rivals.stet`, `hour.stet`)
- **The chart.** An hour's sales, the carts' places, your best place, and the total and the longest
  walk are those of that hour as it was played. (`summary.stet`)
- **Winning.** You win just when you've outsold every rival, and draw just when you've matched the
  best of them. The margin is the gap to the best of them. (`summary.stet`)
- **Stars and records.** A day is worth a star for each goal that it meets. Adding a day to a record
  leaves the greater stars and the greater cones, and never a sum. (`stars.stet`)

Two things are proved of the page itself. (`app.stet`)

- **Only closing up adds to a record, and only a brake keeps a game.** The page asks to forget a game
  only at closing up, leaving or braking. It does each of these only after checking that the game is
  real. That this check knows a practice from a real game is only tested. So is which game is
  forgotten, and that a brake forgets one only when it can't be saved.
- **Only "Take back" and "Practice from" reopen an hour.** That a real game refuses "Take back" is
  only tested.

## What's checked at run time

A beach's carts start in different places, there's a reach for each rival, and an hour's summary
never has you selling more than your best place would. The page also has to ask about a rival that
exists, reopen an hour that's been played, try a place that's free, and finish by a real day that has
all eight hours. A day that it adds to a record has to have 0 to 3 stars, and 0 cones or more.
Breaking one of these would be a panic.

## What's only tested

- That the page hands the rules the right hour, rival, heading and totals, and draws their answers.
  `picture.tests` plays a whole day on each beach. It compares every turn, and then the chart and
  its table, with a plain model that shares no code with the rules (`model.tests`). The rules are
  compared with that model on generated crowds too.
- Which place a rolling cart brakes for, since its position is a float.
- That the reaches in the sellers' table are 3, 2 and 5.
- The crowd: everyone has a dry spot of their own, and people follow the shade and the tide.
- The chart's count of the people in each lane, its averages, the whole day's walk, and the least
  possible walk, which is compared with trying every set of two, three or four places.
- The words of the headline, and the saving of records. `records.tests` has a draw, days of few
  stars, several tabs at once, damaged records, and drawn closings in two tabs with the storage full
  for about half of them.
- Keeping a game. `carrying_on.tests` interrupts a day in every hour, and compares it with one that
  isn't. It also has several tabs at once, a tab that slept, damaged saves, and drawn brakes in two
  tabs with the storage full for about half of them.
- Back and Forward. A page test's Back always loads the page again, so `test/back.py` drives Chromium
  itself, and checks that the old page was restored.
- Practice on the page. `practice.tests` has where the mark starts, which place a press means, taking
  back at every moment of an hour, the comparison with a real day, and what's stored afterward.
  `picture.tests` compares three hours' tries, at every free place, with the plain model. After each
  event in any test, a try has to be in a practice and a rolling cart outside one. (`game.stet`)
- "Finish as before" on the page. `finishing.tests` has which practices offer it, which day it
  remembers as the real one, finishing at every moment of an hour, a rival in the real day's place,
  and what's stored afterward. After each event in any test, only a practice may have a real day
  behind it, and that has to be of the same beach and number. (`game.stet`)
- That the address follows the day, and the warning about a damaged link (`links.tests`).
- Double presses, held keys and leaving mid-turn. `double_press.tests` closes the dialogs by mouse,
  finger and key, over each screen.
- That the closing table can be read, which `ledger.tests` tries on each beach in 20 windows, by touch
  and with a mouse.
- That play and practice fit the window, with "Finish as before" or without, which `layout.tests`
  tries at 122 sizes or more, that play fills 20 upright phones, that a menu with "Carry on" leaves no
  room unused on a laptop, and that the notice of a copied link covers no button in 16 windows. No
  test has the browser refuse to copy. These windows all have a mouse and the usual size of text.

No test listens to the bells or looks at pixels. The tests know a seller's things by their class, and
check that the style sheet gives each seller a different color.

## The code

Everything is in site/src.

| Part | Files |
|-|-|
| The rules, with no vars or views | boardwalk, market, rivals, hour, day, roll, summary, stars |
| The beaches and their crowds | beaches, weather, crowd |
| The state | game, settings, records, kept, links |
| The picture | picture, stage, scenery, carts, people, chalk |
| The screens | app, menu, dock, scores, commentary, closing, chart, ledger, help, keys, double_press, bells |

The page uses Stet's look, icons, dialog, tooltips, shortcuts and data table. It leaves out the tabs
widget, since the chart's three panels are meant to be read side by side, and toasts, since a toast
in any corner can be scrolled over the closing screen's buttons. It leaves out extra/undo, since a day
already holds its earlier hours, even those from a real game, and the menus widget's Select, since
the browser's own does for eight plain hours. The chart is drawn by hand, as this copy of Stet has no
part for charts.
