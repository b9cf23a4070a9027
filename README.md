# Platelet Lifelines

Platelets keep for only days, so a blood bank can throw some away in the same month that it runs
short. This page draws a made-up year of units as lines, from arrival to use or expiry, and shows
which of the wasted ones could have filled a missed order. None of it is clinical guidance.

- A **chain** is a series of swaps that would have saved a wasted unit. That unit takes over an
  order which another unit filled. This frees the other unit for a second order, and so on, until
  one of them reaches an order that was missed. Making those swaps **saves** the unit.
- **Avoidable waste** is the largest set of the year's expired units that could all have been saved
  together, with hindsight.
- **Oversupply** is the rest of the expired units. Such a unit has no chain, or else its chains need
  missed orders that the avoidable units need too.

## Running it

The page is written in Stet, whose pages are experimental, and it has no server.

    stet run --watch    # serves it at http://127.0.0.1:8080
    stet prove --thorough && stet test --thorough --scripts    # needs Chromium and Python 3.10+
    stet release        # writes the site to site/dist

### An example: save unit 1090

1. Open the page. If you've used it before, press "Start over" and reload. Under "Change the rules",
   the year's totals are 56 avoidable, 219 oversupply and 147 missed.
2. Press "Unit 1090" in November's list of expired units. The chart draws its chain, and its panel
   says "5 swaps would have saved it". In the first it takes the A+ order of Nov 10, and in the last
   unit 1125 fills the missed A+ order of Nov 24.
3. Press "Make the swaps". The totals are now 55 avoidable, 219 oversupply and 146 missed.
4. Press "Take back its swaps", and they're 56, 219 and 147 again.

### What else you can do

- Choose a period by pressing a month or dragging across the strip of weeks. The page splits its
  waste, balances its stock below the chart, and offers to save all of its avoidable units at once.
- Drag across the chart, or press Play, to see the shelf at any hour, by type and days left.
- Trace another unit by its thick line, its bag on the shelf or its row in the list, or press "Next
  avoidable unit" to go through the year's. The page draws its chain, or says why there's none.
  Escape clears the selection.
- Change the rules, which are the table of substitutions, the supply, the share of hasty orders, the
  stock levels and the year itself.
- Open "The chart in words" to read or search the tip of every line and dot without a pointer.

## The rules

Each rule is either **proved** for every year and table, or **only tested** on some. The files in
parentheses have the claims, and are in site/src.

### The brief's rules

These are all proved, both for the year as it happened and after any swaps are made or taken back.

- No unit is used before it arrives, after it expires or against the table, and no proposed swap
  would do that (ledger.stet, chains.stet).
- No unit serves two orders, or comes twice in a chain (ledger.stet, chains.stet).
- Every order that was originally filled stays filled (chains.stet, swapped.stet, saving.stet).
- For any period, opening stock plus arrivals equals issues, expiries and closing stock. Each of the
  five is counted separately, and the issues are as many as the period's filled orders (stock.stet).

### The year as it happened

These are proved (issuing.stet, stock.stet).

- An order is for one unit, at once, and is missed only if no acceptable unit is on the shelf. The
  bank takes the order's own type if it can, and then the oldest unit, or for a hasty order the
  freshest.
- The shelf has just the units that have arrived and haven't left, and a unit's days left run to the
  day that it expires.

These are only tested, as are the calendar, the invented year and which orders are hasty.

- A unit expires at 23:59, and counts as waste on that day. One that's unused but outlasts the year
  is closing stock. The shelf is counted as each hour begins.
- Swaps never leave an order missed while an acceptable unit is on the shelf, so long as none have
  been taken back.

### Chains and waste

These are proved (chains.stet, saving.stet, waste.stet, fates.stet, tally.stet).

- The search finds a chain whenever there is one, and it's as short as any.
- If a unit has no chain, using it would only have left another unused. The search then lists just
  the orders that its swaps could reach, and none of those was missed. That list is empty only if no
  order accepted the unit while it was in date.
- Saving a unit makes the swaps that the search finds in the year as it then stands, and changes no
  other order. It fills exactly one more order, and wastes no other unit. Only wasted units that
  were asked for are saved.
- The avoidable units can all be saved, one by one and in any order. No reassignment of the units
  that were used or wasted fills more orders than that.
- A period's avoidable, oversupplied and saved units are those of each kind whose expiry date is in
  it, and its list is given each of them once. Its missed orders are those that came in it.
  Avoidable and oversupply add up to its expiries, and two adjoining periods add up to their whole.

These are only tested.

- Avoidable waste comes from one plan for the whole year, and a period is never judged by itself. So
  March shows 2 avoidable, though 4 of its units could be saved together. Of two units that need the
  same missed order, the plan prefers the one that arrived later.
- Saving some avoidable units leaves just the others avoidable. Saving an oversupplied one costs an
  avoidable one, as its panel warns.
- A unit that could only stand in for closing stock, as unit 1256 could, fills no missed order and
  is oversupply. Its panel says "No swaps lead from it to a missed order".
- A chain may leave the period. The chart then widens to show it, and the figures don't change.
- The list has one row for each of its units, in order of expiry, under a true heading and count. A
  saved unit's row has the verdict "Saved", and nothing under "Swaps".
- A saved unit's line ends when it's issued, which may be in an earlier period than its row. Its
  line, its bag and its order's dot select it, and so does its row if another mark covers the dot.

### Taking back a unit's swaps

These are proved (swapped.stet, saving.stet, consequences.stet, kept.stet).

- A take-back leaves its unit expired and exactly one more order missed. Every other unit that was
  in use still is.
- Saving a unit and at once taking it back leaves every order with the unit that it had.
- A take-back changes as many orders as were worked out for the unit's panel, counting the missed
  one. The order that's named there was missed in the year as it happened, is filled now, and is
  missed afterward.
- Each save and take-back is recorded, in order. Once the last saved unit is taken back, the year is
  as it happened, though knowing which unit is the last is only tested.

These are only tested.

- Only a saved unit can be taken back. Each order in its chain gets back the unit that it had
  before, and just the order at the chain's end is missed again. The other saved units' swaps aren't
  worked out afresh. With every unit taken back, the page is as if no swaps had been made.
- Chains have **crossed** if later swaps changed one of those orders. Plain reversal could then put
  a unit on two orders or waste another, so a take-back follows the swaps as they now stand. The
  order that the saved unit fills gets back the unit that it last had, and so does the order which
  that unit leaves, and so on to one that was missed. That can leave some of the unit's own swaps,
  and reverse part of the later chain and miss its order. Which swaps go is checked on just two
  examples.
- The panel warns of crossing unless the take-back would reverse the unit's latest chain and change
  nothing else. If the opening year's 56 avoidable units are saved at once, it warns of six.
- An order can be missed again while another unit's swaps hold an acceptable unit for a later order.
  So after a take-back, while any unit is saved, the tip on "missed" speaks of the year before any
  swaps.

### Stock levels

Each type has a minimum of 0 to 4, and a maximum of 0 to 6 or none. They start at 0 and none. The
supplier delivers at 09:30, except on Sundays and holidays, and the levels act only then.

These are proved (levels.stet, issuing.stet, deliveries.stet, saving.stet, movements.stet,
suggest.stet).

- Setting a minimum or a maximum moves the other only if it's passed, and changes no other type.
- Every delivery leaves each type at or above its minimum, and adds no unit that puts it over its
  maximum. With no levels, just the offered units arrive, in the same order. Swaps change no
  delivery, so after swaps the shelf may be outside its levels.
- The bank declines units only for want of room, and keeps the freshest of each type. It tops up no
  further than the minimum, with units that have 3 days left. That's proved of one delivery by
  itself, and only tested of the whole year.
- For any period, by type and in total, offered less declined plus topped up equals arrived. Each
  figure of "By type" counts just what it names. Missed and substituted go by the order's type, and
  the other four by the unit's.
- "Suggest a level" finds the best change to one type, and gives the figures of the year played
  under it. Of the changes that lower the expired or the missed and raise neither, the best has the
  lowest sum of the two. Ties go to the earlier type, then the lower minimum, then the higher
  maximum, with none highest. There's no suggestion only if no change helps.

These are only tested.

- At a delivery the bank counts units on their last day, and an order at 09:30 comes afterward. Of
  two equally fresh units, it takes the earlier in the delivery.
- The opening stock ignores the levels, and nothing is thrown out for being over a maximum.
- Units are numbered as they arrive, without gaps. A delivery's taken units keep their order, and
  its top-ups follow in the shelf's order of types. A top-up's tip says "top-up".
- "By type" is for the chosen period, and follows the swaps. The comparison with no levels and the
  suggestion are for the whole year, and ignore the swaps.
- A suggestion changes nothing until "Apply" sets its level. It goes on a reload or a change of
  rules, and doesn't come back if they change back. Making, undoing or taking back swaps leaves it.

### Changing the rules, Undo and the controls

These are proved (blood.stet, kept.stet).

- A type always accepts itself. Ticking a box in the table changes that substitution and no other.
- A table that's none of the four ready-made ones becomes "Your table" when it's put in use. Every
  other change of rules, and making or taking back swaps, leaves your table as it was.

These are only tested, as are the ready-made tables.

- Any change of rules replays the year, so the bank's own issues obey it too, and clears the swaps.
- The browser keeps the swaps, the rules and your table through a reload, and what an earlier page
  kept still opens. If that has a hand-made table in use, it's your table. Kept rules that are out
  of range give way to the defaults.
- Pressing "Your table" brings that table back, and "Start over" forgets it.
- Ctrl+Z and Ctrl+Shift+Z undo and redo one change at a time. A take-back is one change, and so are
  "Apply" and moving both ends of a level. Undo brings back cleared swaps, and takes your table back
  with the rest, so undoing the tick that made the first one leaves none.
- A tab that has missed another's changes refuses its next one, catches up and says so.
- A scroll only scrolls, wherever it starts. A slider or the cursor may jump as the finger lands,
  and goes back as soon as the page moves.
- "Next avoidable unit" stays under the pointer, and changes no rule or swap.
- The keyboard can read every tip. It can press "Take back its swaps", which leaves the focus in
  the panel.
- From 320 to 1,400 pixels, no table scrolls sideways or cuts a value or a heading short. "Take back
  its swaps" fits its panel, and each month is under its own part of the strip.
- Each line has its verdict's color in the legend, in light and dark. The thick ones are just the
  units that expired or were saved.

## Known limits

- Early January's waste runs high, since the opening stock is five days of deliveries that nobody
  drew on. The opening year starts with 17 units, where its other months start with 0 to 8, and
  wastes 11 in four days.
- A suggestion is fitted to this year with hindsight, and may do worse in another. Its search holds
  up the page, which took under a second in the fullest years that were tried.
- Undo doesn't outlast a reload, nor a change in another tab. After either, cleared swaps are gone
  for good, and so is a table of yours that was replaced or forgotten.
- A tab that's behind can go on showing a slider's refused value, beside the totals of the value
  that's in force.
- High contrast hides the legend's keys, and the bags of all but expired and saved units.
- The period's handles give a screen reader day numbers, such as 304, and not dates.
- The page has only been tried in Chromium, with emulated touch, and in the fonts that it found.

## How far the proofs and tests go

The proofs cover the functions that work out the answers. Playing the year, searching, planning,
making or taking back swaps and suggesting a level are proved never to go on forever, but not to be
quick. No proof rules out a function stopping with an error. Indexes, sums and ranges that aren't
proved safe are checked as the page runs, and so is the rule that a search starts from an unused
unit.

It's only tested that the page gives those functions the right year, table and swaps, and shows
their answers. Page tests read back the chart, bars, shelf, list and figures, before and after
swaps, mostly for the opening year. Their answers are worked out by hand or by separate counts,
except for the year itself, its chains and which units are avoidable, which come from the code.
Slow models check twelve years under drawn levels, four suggestions, and shuffled runs of saves,
take-backs and changes of table. Only the colors of the chart's lines are read, and no animation is.

## The code

Everything is in site/src, apart from the scripts in test/, which check the built site.

- The files that the rules name have no vars or views, and their lemmas are in proofs/. Calendar,
  year, invent, lanes, example, outlook and words are plain functions too.
- The state is in choices.stet (what the reader has changed), bank.stet (all that follows from it)
  and focus.stet (what they're looking at).
- The rest draw the page, starting from app.stet.
- The tests drive the page through driving.tests, and take their answers from expected.tests and
  model.tests. Those two and the spec functions repeat the code on purpose, so keep them apart.

The page uses Stet's look, data_table, range_slider, tooltips, toasts, shortcuts, undo and icons.
It leaves these parts.

- The shelf and the substitutions don't use data_table. Both are fixed grids with headings on two
  sides and nothing to sort, and the shelf's rows have to line up with the chart's lanes.
- No table turns into data_table's cards on a phone, since they'd show two rows at a time with no
  headings for their values. The columns narrow instead, and on the smallest phones "By type" turns
  its headings on their sides.
- The chart doesn't use extra/zoomable or extra/gestures, which scale a picture both ways. Here only
  time zooms, by whole days, and a drag on the chart moves the cursor.
