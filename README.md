# The Ice Cream Standoff

A one-button game about where to park. Your ice cream cart rolls along a boardwalk, and a press
parks it for the hour. Your rivals then move to whatever suits them, and everyone on the beach buys
from the nearest cart. Shade and tide shift the crowd from 10 am to 6 pm, and the closing chart shows
who sold what, where the carts stood and how far people had to walk.

## Playing

Choose one of three beaches and a pace, and start the day. Press Space, the Brake button or the beach
to park at the pink mark. Each towel has the color of the cart that its owner would buy from, and a
dotted line shows how far a rival can move. After each hour, tiles show what you would have sold at
every place. M mutes the bells, and ? shows the rules.

A day's number decides its tide and its crowd, so a link such as `?beach=spit&day=3` gives a friend
the same day. The browser keeps your stars, your best sales, your pace and the sound setting. It
doesn't keep a day that's in progress.

    stet run --watch    # serves it at http://127.0.0.1:8080
    stet prove          # proves the claims
    stet test           # runs the tests, some of them in Chromium
    stet release        # writes the site to site/dist

The page is written in Stet, whose pages are experimental. It has only been tried in Chromium.

## The rules

- **Two carts never share a parking place.** There are 24 places, 20 m apart. If you brake for a
  taken one, you get the nearest free one, and of two that are as near, the one ahead.
- **Each customer buys once an hour, from the nearest cart.** Distance is measured along the beach,
  so it doesn't matter how near the water someone lies. A walk is counted one way.
- **Ties are split evenly.** Of the people who are exactly halfway between two carts, half go to
  each, and an odd one out goes left.
- **Rivals choose their best reachable place from the crowd that's there now.** They move after you,
  one at a time, and don't plan for later turns or hours. Nonna Pia reaches 3 places, Captain Cone 2
  and Zippy 5. They may pass other carts. Of equally good places, a rival takes the nearest and then
  the left one.

## What's proved

These hold for any crowd and any number of carts.

- No two carts are in the same place, after any turn. Braking gives you the nearest free place to
  the one that you braked for, and no rival moves you off it. (`boardwalk.stet`, `hour.stet`)
- Everyone in an hour's crowd makes one purchase, from the nearest cart, and their walk is the
  distance to it. Ties split as above. The hour's sales add up to the size of the crowd.
  (`market.stet`, `crowd.stet`)
- A rival ends its turn on a free place within its reach, and no other such place would win it more
  of this hour's crowd, with the other carts where they are at that turn. It moves only if it gains.
  (`rivals.stet`, `hour.stet`, `day.stet`)
- No free place would have sold you more in an hour than the one that's named as your best.
  (`hour.stet`)
- Given the totals, you win just when you've outsold every rival. (`summary.stet`)

## What's only tested

- Which of several equally good places a rival takes, and which of two equally near ones you get.
  Whole hours are compared with a separate, plain model on generated crowds.
- That each rival is given the reach that's listed above.
- The crowd: everyone has a dry spot of their own, and people follow the shade and the tide.
- The day's totals, the averages, the least possible walk, the stars and the saving of records.
- Everything on the screen. Page tests play whole days, and read back the scores, tiles, chart and
  table. They also try double presses, held keys, leaving mid-turn, broken links and small windows.

No test listens to the bells.

## The code

Everything is in site/src.

| Part | Files |
|-|-|
| The rules, with no vars or views | boardwalk, market, rivals, hour, day, roll, summary, stars |
| The beaches and their crowds | beaches, weather, crowd |
| The state | game, settings, records, links |
| The picture | picture, stage, scenery, carts, people, chalk |
| The screens | app, menu, dock, scores, commentary, closing, chart, ledger, help, keys, bells |

The page uses Stet's look, icons, dialog, toasts, tooltips, shortcuts and data table. It leaves out
the tabs widget, since the chart's three panels are meant to be read side by side. The chart is drawn
by hand, as this copy of Stet has no part for charts.
