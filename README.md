# Platelet Lifelines

Platelets keep for only days, so a blood bank can throw some away in the same month that it runs
short. This page draws a made-up year of units as lines, from arrival to use or expiry, and traces
each wasted one to a chain of swaps that could have filled a missed order. None of it is clinical
guidance.

It's written in Stet, whose pages are experimental. It has no server, and has only been tried in
Chromium.

    stet run --watch    # serves it at http://127.0.0.1:8080
    stet prove --thorough && stet test --thorough --scripts
    stet release        # writes the site to site/dist

## Using it

- **Choose a period** by dragging across the strip of weeks, or press a month. Its waste is split
  into avoidable and oversupply, and its stock is balanced below the chart.
- **Drag across the chart,** or press Play, to see the shelf at any hour, by type and days left.
- **Select a thick line,** a bag on the shelf or a row in the list. The page draws the shortest
  chain that would have saved that unit, or says why there's none.
- **Press "Next avoidable unit"** to go through the year's, one by one. It stays under the pointer.
- **Make the swaps** for one unit, or for all of a period's avoidable waste.
- **Select a saved unit and press "Take back its swaps"** to drop just that one. Its row in the list
  selects it, and so do its line, its bag and the dot of the order that it fills.
- **Change the rules:** the table of substitutions, the supply, how often the bank hands out its
  freshest unit, or the year itself.
- **Set stock levels,** a minimum and a maximum for each type, and compare the year with one that
  has none. "Suggest a level" finds the best change to one type. It's fitted to this year with
  hindsight, and may do worse in another.
- **Press "Your table"** to bring back the latest table that you made by hand.
- **Open "The chart in words"** to read or search the tip of every line and dot without a pointer.

Swaps and rules are kept in the browser. Ctrl+Z and Ctrl+Shift+Z undo and redo them, and Escape
clears the selection. A tab that has missed another's changes refuses its next one, catches up and
says so.

A scroll only scrolls, wherever it starts. A slider or the cursor may jump as the finger lands, and
goes back as soon as the page moves.

## Taking back a unit's swaps

Each order in the unit's chain gets back the unit that it had before, the order at the chain's end
is missed again, and the unit is expired again. The other saved units stay saved, and their swaps
aren't worked out afresh. It's one step to undo, and outlasts a reload. Once every saved unit has
been taken back, the page is as if no swaps had been made.

- **A saved unit's panel says first what will happen:** how many orders will change, counting the
  missed one, and which will be missed again. It adds that other swaps have crossed its chain unless
  each order of that chain will get the unit that it had before, and no other order will change. For
  a unit that has been saved more than once, that's its latest chain.
- **If a later chain has used one of its orders, it follows the swaps as they now stand.** The
  ticket leaves this open. Reversing the first chain as it was made could then put a unit on two
  orders, or waste another. So the order that the saved unit fills now gets back the unit that it
  last had, and so does the order which that unit leaves, and so on to one that was missed. That can
  reverse part of the later chain and miss its order, while the later unit stays saved by what's
  left of the two. When the opening year's 56 avoidable units are saved at once, this applies to six.
- **An order can be missed again while an acceptable unit is on the shelf,** since another unit's
  swaps may be holding that one for a later order. So once a unit has been taken back, the tip on
  "missed" speaks of the year before any swaps.
- **A saved unit's line ends when it's issued,** which may be before the period that it was saved
  with. It keeps its row in the list of the period in which it would have expired, with the verdict
  "Saved" and nothing under "Swaps". Where another mark covers its dot, that row still selects it.

## Stock levels

Each type has a minimum, 0 to 4, and a maximum, 0 to 6 or none. They start at 0 and none, under
which the bank takes all that it's offered. Setting one past the other moves both, as one change.
Levels are rules like the others, so a change replays the year and clears the swaps.

The supplier delivers at 09:30, except on Sundays and holidays. At each of the year's deliveries,
and on no other day, the bank does this for each type.

1. It counts the shelf, including units on their last day. An order at 09:30 comes afterward.
2. It takes offered units until it has its maximum, freshest first, and the earlier in the delivery
   on a tie. It declines the rest, which never arrive.
3. If it's still under its minimum, it's topped up to that with units that have 3 days left.

- **The opening stock ignores the levels,** and nothing is thrown out for being over a maximum.
- **Units are numbered as they arrive,** without gaps. A delivery's taken units keep their order,
  and its top-ups follow, in the shelf's order of types. A top-up's tip says "top-up".
- **Swaps never change a delivery.** So after swaps, the shelf may be outside its levels.
- **"By type" is for the chosen period, and follows the swaps.** Arrived (with top-ups), declined,
  topped up and expired go by the unit's type. Missed and substituted go by the order's.
- **The comparison and the suggestion are for the whole year, and ignore the swaps.**
- **"Suggest a level" tries every level for one type at a time.** Of those that raise neither the
  year's expired nor its missed, it picks the one with the lowest sum of the two. Ties go to the
  earlier type, then the lower minimum, then the higher maximum, with none highest. A change helps
  only if it lowers that sum. Nothing changes until "Apply", which is one step to undo.
- **A suggestion goes as soon as the rules change,** and doesn't come back if they change back.
  Making, undoing or taking back swaps leaves it, and a reload doesn't. The search holds up the page
  while it runs, which took under a second in the fullest years that were tried.

## Rules and limits that the brief left open

- **Avoidable waste comes from one plan for the whole year.** Several expired units may have chains
  to the same missed order, and only one can fill it. The plan saves as many as can be saved
  together, and prefers those that arrived later. The rest are oversupply, even if they have a
  chain, and the page says so when one is selected. That way the periods add up to the year. A
  period is never judged by itself, so March shows 2 avoidable, though 4 of its units could be saved
  together.
- **A chain must end at a missed order.** Unit 1256 of the opening year could be used in place of
  one that outlasts the year, which would turn waste into closing stock. That fills no missed order,
  so it's oversupply, and the page says "No swaps lead from it to a missed order".
- **A chain may leave the period.** The chart then widens to show it, and the figures don't change.
- **Changing the rules replays the year,** so the bank's own issues obey the new table too. It
  clears any swaps that were made, and Undo brings them back. A type always accepts itself.
- **A hand-made table is lost only to a newer one or to "Start over".** Whenever ticking or clearing
  a box gives a table that's none of the ready-made four, that becomes "Your table". It outlasts a
  reload and every other change of rules. Undo and Redo take it back and forth with the rest, so
  undoing the tick that made the first one leaves none. A hand-made table that's in use in choices
  that an earlier version kept counts too.
- **An order is for one unit, at once.** The bank prefers the order's own type, and misses an order
  only if nothing acceptable is on the shelf.
- **A unit expires at 23:59,** and counts as waste on that day. One that's unused but outlasts the
  year is closing stock. The shelf is counted as each hour begins.
- **No orders came before the year,** so early January's waste runs high. The opening stock is five
  days of deliveries that nobody drew on. The opening year starts with 17 units, where its other
  months start with 0 to 8, and wastes 11 in four days.
- **Undo doesn't outlast a reload,** nor a change in another tab. After either, swaps that a change
  of rules cleared are gone, and so is a hand-made table that a newer one replaced or "Start over"
  forgot.

## Known limits

- **High contrast hides bags and the legend's keys.** The shelf draws only the bags that can be
  selected, which are those of units that expire or were saved.
- **The period's handles give a screen reader day numbers,** such as 304, and not dates.
- **A tab that's behind can go on showing a slider's refused value,** beside the totals of the value
  that's in force.

## The rules, and how they're checked

These are proved for every year and table. The proofs cover the functions that work out the answers,
and not the page that calls them and draws the results. Nor do they rule out a function stopping
with an error, in place of an answer.

| Rule | Where, in site/src |
|-|-|
| No unit is used before it arrives, after it expires or against the table. That holds for the year as it happened, for each proposed swap, and after any swaps are made or taken back. | ledger.stet, chains.stet |
| No unit serves two orders, or comes twice in a chain. | ledger.stet, chains.stet |
| Every order that was originally filled stays filled, however many chains are made or taken back. | chains.stet, swapped.stet, rescues.stet |
| Making a chain's swaps fills exactly one more order, and wastes no other unit in return. | chains.stet |
| The search says that a unit has no chain only if none exists, and a chain that it finds is as short as any. | chains.stet |
| If a unit has no chain, using it would only have left another unused. The search then lists just the orders that its swaps could reach, and none of those was missed. The list is empty only if no order accepted the unit while it was in date. | chains.stet |
| Saving a unit makes the swaps that the search finds for it in the year as it then stands, and changes no other order. Only wasted units that were asked for are saved. | rescues.stet |
| Taking back a unit's swaps leaves that unit expired and exactly one more order missed. Every other unit that was in use still is. Which order is missed, and which swaps are reversed, is only tested, except as the next rule says. | swapped.stet, rescues.stet |
| Saving a unit and at once taking it back leaves every order with the unit that it had. | swapped.stet, rescues.stet |
| A take-back changes as many orders as were worked out for its panel. The order that's named was missed in the year as it happened, is filled now, and is missed afterward. That no other becomes missed, and whether chains have crossed, are only tested. | consequences.stet |
| Each save and take-back is recorded, in order. Once the last saved unit is taken back, the year is as it happened. Knowing which unit is the last is only tested. | kept.stet, rescues.stet |
| The avoidable units can all be saved together, and no reassignment of the units that were used or wasted fills more orders than that. | waste.stet, fates.stet |
| Saving any of the avoidable units one by one, in any order, saves every one of them. | rescues.stet |
| For any period, opening stock plus arrivals equals issues, expiries and closing stock. Each of the five is counted separately, from the units. The issues are as many as the period's filled orders. | stock.stet |
| A period's avoidable, oversupplied and saved units are those of each kind that expire in it, and its missed orders those that came in it. Avoidable and oversupply add up to its expiries, and two periods add up to the one that they make together. | tally.stet, fates.stet |
| The units for a period's list are just the expired and saved ones whose expiry date is in it, each once. Their order is only tested. | tally.stet, fates.stet |
| The shelf has just the units that have arrived and haven't left, and a unit's days left run to the day that it expires. | stock.stet |
| In the year as it happened, the bank misses an order only if no acceptable unit is on the shelf. It takes the order's own type if it can, and then the oldest unit, or for a hasty order the freshest. Which orders are hasty is only tested. | issuing.stet |
| In the year as it happened, every delivery leaves each type at or above its minimum, and adds no unit that puts it over its maximum. With no levels, just the offered units arrive, in the same order. Swaps change no delivery. | issuing.stet, rescues.stet |
| The bank declines units only for want of room, and keeps the freshest of each type. It tops up no further than the minimum, with units that have 3 days left. That's proved of one delivery by itself. That the whole year is played this way is only tested. | deliveries.stet |
| For any period, by type and in total, offered less declined plus topped up equals arrived. Each of the six figures of "By type" counts just the units or orders that it names. | issuing.stet, movements.stet |
| A suggestion's figures are those of the year played under its level. It lowers the expired or the missed, and raises neither. It's the best such change to one type, ties included, and there's none only if no change helps. | suggest.stet |
| Setting a minimum or a maximum moves the other only if it's passed, and changes no other type's level. | levels.stet |
| Ticking a box in the table changes that substitution and no other. | blood.stet |
| A change of rules to a hand-made table makes that your table. Every other change of rules, and making or taking back swaps, leaves your table as it was. | kept.stet, blood.stet |
| Playing the year, searching for a chain, making the plan, making or taking back swaps and suggesting a level never go on forever. How long they take isn't proved. | issuing.stet, chains.stet, waste.stet, rescues.stet, suggest.stet |

These are only tested.

- That the page gives those functions the right year, table and swaps, and shows their answers.
  Page tests read back the lines, chains, rings, bars, shelf, list and figures, both before and
  after swaps, and try every step of both sliders. The figures are also read back for a few other
  years and tables, and the rest nearly always for the opening year. Their answers are worked out
  by hand or by separate counts, apart from the year itself, its chains and which units are
  avoidable, which they take from the code above.
- Which days have a delivery, which of two equally fresh units is taken, the order in which units
  are numbered, and that the opening stock ignores the levels. Twelve years under drawn levels are
  compared, unit by unit, with a slow model in model.tests, and four suggestions with its trials.
- That the comparison and the suggestion count the whole year's totals, that "Apply" sets the level
  that was shown, and that a suggestion goes when the rules change.
- After swaps too, an order is missed only if nothing acceptable is on the shelf, so long as none
  have been taken back.
- That a take-back reverses just its own chain, so long as no later save or take-back has changed
  one of that chain's orders. Also that taking back every unit leaves no swap behind. Both are tried
  in shuffled runs, on small years and six whole ones. Where chains have crossed, some of the unit's
  own swaps can stay and others go, and which ones is checked on just two examples.
- That a saved unit's panel says what its take-back then does, and speaks of crossing just when it
  should. That's compared with the rule above in drawn runs, on the page and in three years.
- That the list draws one row for each of its units, under a true heading and count, and that a
  saved unit's row, dot and bag select it. All 56 of the opening year's are tried.
- That just a saved unit has "Take back its swaps", and that the button works by keyboard, leaves
  the focus in the panel and fits at every width.
- That each line has its verdict's color in the legend, in light and dark, and that the thick ones
  are just the units that expired or were saved. A page test can't read a style, so
  test/line_styles.py does that on the built site. It needs Python 3.10 or later.
- That no table scrolls sideways or cuts a value or a heading short. test/tables_fit.py tries every
  twentieth width from 320 to 1,400 pixels, by touch and by mouse, in whatever fonts Chromium finds.
- That each month is under its own part of the strip, at six widths.
- That the keyboard can read the tips.
- That a scroll changes nothing that's shown or kept, and leaves nothing to undo. That's tried with
  emulated touch from every slider, both pictures and one of each other kind of control.
- That "Next avoidable unit" stays where it is and changes no rule or swap, at seven widths.
- Saving some of the avoidable units leaves just the others avoidable, and saving an oversupplied
  one costs an avoidable one. Both are tried on small generated years, which include opening stock
  and units that outlast the year.
- Of two units that need the same missed order, the plan prefers the later.
- That "Your table" outlasts a reload, that "Start over" forgets it, and that Undo and Redo cover
  it. A model follows the page through shuffled runs of every kind of step.
- The ready-made tables, the calendar's dates, the invented year, Undo and what the browser keeps.

Indexes, sums and ranges that aren't proved safe are checked as the page runs. So is the rule that a
search starts from an unused unit, and saved settings that are out of range give way to the
defaults. Apart from the chart's lines, tests read a mark's class but not the color that its style
gives it. None reads an animation.

## The code

The files in the table above have no vars or views, and nor do calendar, year, invent, lanes,
example, outlook and words. Their lemmas are in site/src/proofs. The state is in choices.stet (what the
reader has changed), bank.stet (all that follows from it) and focus.stet (what they're looking at).
The rest are views, each with its style sheet, starting from app.stet.

The page uses Stet's look, data_table, range_slider, tooltips, toasts, shortcuts, undo and icons.
It leaves these parts.

- **extra/data_table, for the shelf and the substitutions.** Both are fixed grids with headings on
  two sides and nothing to sort, and the shelf's rows have to line up with the chart's lanes.
- **data_table's cards, on a phone.** They'd show two units at a time, with no headings for their
  values. The list narrows its five columns instead.
- **data_table's cards, for the stock levels' three tables,** for the same reason. On the smallest
  phones, "By type" turns its headings on their sides.
- **extra/zoomable and extra/gestures.** They scale a picture both ways. Here only time zooms, by
  whole days, and a drag on the chart moves the cursor.
