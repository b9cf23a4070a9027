# Platelet Lifelines

Platelets keep for only days, so a blood bank can throw some away in the same month that it runs
short. This page draws a made-up year of units as lines, from arrival to use or expiry, and traces
each wasted one to a chain of swaps that could have filled a missed order. None of it is clinical
guidance.

It's written in Stet, whose pages are experimental. It has no server, and has only been tried in
Chromium.

    stet run --watch    # serves it at http://127.0.0.1:8080
    stet prove --thorough && stet test --thorough --scripts
    stet release        # writes the site to site/dist

## Using it

- **Choose a period** by dragging across the strip of weeks, or press a month. Its waste is split
  into avoidable and oversupply, and its stock is balanced below the chart.
- **Drag across the chart,** or press Play, to see the shelf at any hour, by type and days left.
- **Select a thick line,** a bag on the shelf or a row in the list. The page draws the shortest
  chain that would have saved that unit, or says why there's none.
- **Make the swaps** for one unit, or for all of a period's avoidable waste.
- **Change the rules:** the table of substitutions, the supply, how often the bank hands out its
  freshest unit, or the year itself.

Swaps and rules are kept in the browser. Ctrl+Z and Ctrl+Shift+Z undo and redo them, and Escape
clears the selection.

## What the brief left open

- **Avoidable waste comes from one plan for the whole year.** Several expired units may have chains
  to the same missed order, and only one can fill it. The plan saves as many as can be saved
  together, and prefers those that arrived later. The rest are oversupply, even if they have a
  chain, and the page says so when one is selected. That way the periods add up to the year.
- **A chain may leave the period.** The chart then widens to show it, and the figures don't change.
- **Changing the rules replays the year,** so the bank's own issues obey the new table too. It
  clears any swaps that were made, and Undo brings them back. A type always accepts itself.
- **An order is for one unit, at once.** The bank prefers the order's own type, and misses an order
  only if nothing acceptable is on the shelf.
- **A unit expires at 23:59,** and counts as waste on that day. One that's unused but outlasts the
  year is closing stock. The shelf is counted as each hour begins.

## The rules, and how they're checked

These are proved for every year and table, of calls that return.

| Rule | Where, in site/src |
|-|-|
| No unit is used before it arrives, after it expires or against the table. That holds for the year as it happened, for each proposed swap, and after any swaps are made. | ledger.stet, chains.stet |
| No unit serves two orders, or comes twice in a chain. | ledger.stet, chains.stet |
| Every order that was originally filled stays filled, however many chains are made. | chains.stet, rescues.stet |
| Making a chain's swaps fills exactly one more order, and wastes no other unit in return. | chains.stet |
| The search says that a unit has no chain only if none exists. | chains.stet |
| The avoidable units can all be saved together, and no reassignment of the units that were used or wasted fills more orders than that. | waste.stet, fates.stet |
| For any period, opening stock plus arrivals equals issues, expiries and closing stock. Each of the five is counted separately, from the units. | stock.stet |
| Ticking a box in the table changes that substitution and no other. | blood.stet |

These are only tested.

- A chain is as short as any, which is compared with a slow search on generated years.
- Saving some of the avoidable units leaves just the others avoidable.
- The bank's own choice of unit, the ready-made tables, the calendar and the invented year.
- The counts of waste and missed orders in a period, and that its issues match its filled orders.
- All that's drawn, and every control. Page tests read back the lines, chains, bars, shelf and
  figures, and compare them with answers that are worked out separately, apart from which units are
  avoidable, which they take from the proved plan.

## The code

The files in the table above have no vars or views, and nor do calendar, year, invent, issuing,
tally, lanes, example and words. The state is in choices.stet (what the reader has changed),
bank.stet (all that follows from it) and focus.stet (what they're looking at). The rest are views,
each with its style sheet, starting from app.stet.

The page uses Stet's look, data_table, range_slider, tooltips, toasts, shortcuts, undo and icons.
It leaves these parts.

- **extra/data_table, for the shelf and the substitutions.** Both are fixed grids with headings on
  two sides and nothing to sort, and the shelf's rows have to line up with the chart's lanes.
- **extra/zoomable and extra/gestures.** They scale a picture both ways. Here only time zooms, by
  whole days, and a drag on the chart moves the cursor.
