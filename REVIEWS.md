# Reviews

## 2027-01-09, at 267ab7d

I drove the built site in Chromium by mouse, keys and emulated touch, at 320 to 1,400 pixels. A
separate model checked the chains, verdicts, balance, shelf and "By type" through some 1,600 saves
and take-backs, with Undo, Redo and reloads, under more than 50 drawn years, tables and levels. No
figure was wrong, and no rule of SPEC.md was broken. I also tried double clicks, a second tab (open,
frozen, and behind the Back button), damaged saved choices, and the fullest and emptiest years,
where no step took two seconds. I didn't try a real phone or another browser.

### Bugs

Each starts from a first visit.

1. **On a phone, a scroll that starts on a rule's slider changes the rule and clears every swap.**
   - Input: at 390 by 844 pixels with touch, press "Save this period's 8 avoidable units". The
     totals are 48, 219, 139. Put a finger on the Supply slider, 70 pixels left of its thumb, swipe
     straight up for 200 pixels, and lift it.
   - Right: the page scrolls, and that's all. README.md says that "a touch that turns into a scroll
     changes nothing", and the chart and the strip keep to that.
   - Seen: the page scrolls, Supply goes from 105% to 90%, the totals are 58, 110, 221, and the 8
     units' swaps are cleared. A toast says so and offers Undo, which a reload loses. "Hasty issues"
     does the same, and goes from 50% to 30%. A swipe from the thumb itself changes nothing.

2. **Some saved units can't be selected on their month's chart, in order to take them back.**
   - Input: at 1,400 by 900, press "Save this period's 8 avoidable units", and clear the selection.
     Click unit 1094, in the A+ lane on Nov 11. It arrived at 09:30 and is now issued at 10:19.
   - Right: it's selected, and offers "Take back its swaps". README.md has the reader select a thick
     line or a bag, and the ticket's manager reads through a month's saved units.
   - Seen: nothing is selected by a click on its dot, around it or on its dotted line, nor on its
     bag on the shelf at 10:00. It has left the list too. Unit 1047 can't be clicked in November or
     October, so that's 2 of the opening month's 8. With all 56 saved, five have no pixel that
     selects them in any month (514, 697, 728, 1047 and 1094), and nine at 390 pixels. "The chart in
     words" does select them, but nothing on the page sends the reader there.

3. **A tab that's behind goes on showing a slider's refused value.** This one is minor. I saw it
   only by writing the storage without an event, as choices.tests does for such a tab. Chromium's
   own frozen tabs caught up in time.
   - Input: in the page's console, set the local storage's `platelet-lifelines` to
     `{"rescued":[1089]}`. Then move Supply to 120%.
   - Right: the change is refused, and Supply shows 105% again. README.md says that the tab
     "catches up".
   - Seen: the toast says "It's up to date now", but the slider and its label stay at 120%, beside
     105%'s totals of 55, 219, 146. The totals for 120% are 33, 377, 92.

### For the owner to decide

README.md names each of these, so I haven't counted them as bugs.

- **Where chains have crossed, a take-back can keep the swaps that the manager turned down, and the
  page doesn't say so.** Should it warn, or show which orders will change?
  - Unit 160's chain is shown on the A+ orders of Feb 13, 22:35 and Feb 15, 19:13. Save the year's
    56 avoidable units, and take back 160. Neither order changes. Four others do, and the B+ order
    of Feb 12, 09:05 is the one that's missed. Saving just one month crosses chains too, in
    February, July and August.
  - It can happen even when the ticket's plain reversal would be safe. Save 73, save 43, take back
    73, and save 31. All ten of unit 43's swaps are now in place. Take back 43, and seven of them
    stay, which 31's chain shares. Orders 62 and 65, which were in neither chain, change, and 65 is
    missed in place of 121.
- **After a take-back, the year can show an order refused with its own type on the shelf.** Save
  November's 8 and take back 1090. The A+ order of Nov 24, 09:16 is missed, while A+ units 1128 and
  1132 wait for Nov 26. The ticket's case 3 asks for this, and the tip on "missed" explains it.
- **One change of rules and a reload lose every swap for good.** An earlier ticket settled that Undo
  needn't outlast a reload. There's more to lose now that swaps can be picked over one by one, and
  bug 1 makes that change by accident.

## 2027-01-09, a second look, at d7ffc4a

The code is the same as above, so those bugs still stand. I drove the built site in Chromium, and
looked where that review didn't.

- **Deliveries and suggestions over a whole year.** A separate model replayed 40 drawn years, tables
  and levels, and tried every level in each. Every unit, issue, comparison, suggestion and "Apply"
  agreed with it.
- **Storage** that's blocked or full: the page goes on working, and says that it couldn't save.
  Choices in an older shape open with their swaps, and one could be taken back.
- **The other controls:** the cursor and the period's ends by key, Play to the year's end, a change
  of rules during Play or a search, and Ctrl+Z from a box, slider or menu. I sorted the list by each
  column, scrolled through all 2,359 rows of the fullest year, and searched and paged "The chart in
  words".
- **Pressing one spot twice,** touch screens at widths from 320 to 1,366 pixels, and high contrast.

No figure was worked out wrongly, and all four bugs are in the page's controls or its look. Touch
and high contrast were emulated. I tried no real phone, screen reader or printer.

### Bugs

Each starts from a first visit.

1. **Below 1,100 pixels, pressing "Next avoidable unit" twice can make swaps that nobody asked for.**
   - Input: at 390 by 844 with touch, or 1,024 by 768 with a mouse, press the middle of "Next
     avoidable unit". Wait a second and a half, and press the same spot.
   - Right: unit 1094 is selected and then 1118, and the totals stay 56, 219, 147, as they do at
     1,100 pixels and up. The button is there to be pressed again and again, and only browses.
   - Seen: the first press moves the button up (58 pixels on the phone), and "Save this period's 8
     avoidable units" takes its place. The second saves all 8, and the totals are 48, 219, 139.
     There's no toast, Undo is far above the screen, and the swaps outlast a reload. Going through
     the year's 56 units on the phone, 13 presses leave "Save this period's…" under the finger, and
     9 leave "Make the swaps".

2. **On a phone, a scroll that starts near either end of the chosen period changes the period.**
   - Input: at 390 by 844 with touch, put a finger on the middle line of the strip of weeks, 310
     pixels from the left, just inside November. Swipe straight up for 150 pixels, and lift it.
   - Right: the page scrolls, and that's all. README.md says that "a touch that turns into a scroll
     changes nothing", and names the strip of weeks as a place where that's tested.
   - Seen: the page scrolls, the period becomes "Nov 15 to Nov 30", and unit 1090 is no longer
     selected. The figures go from 8 avoidable, 3 oversupply and 17 missed to 4, 0 and 10. Undo
     doesn't cover it. Of 23 starts from 286 to 352 pixels, on and around the two round handles, 18
     changed the period. A start at 200 pixels changes nothing. These aren't the sliders of the
     earlier bug 1.

3. **On a touch screen, two tables cut their values short.**
   - Input: with touch, look at "Expired units" at 844 by 390, which is a phone on its side. Then
     look at "The whole year, before any swaps" at 320 pixels.
   - Right: every value can be read in full. README.md says that "no table scrolls sideways or cuts
     a value short", from 320 to 1,400 pixels, and earlier tickets asked that of both on a phone.
   - Seen: each avoidable unit's verdict is "Avoidable w…", the very fault that a ticket had mended
     for an upright phone, and a four-digit unit has stray dots after it. That's so at every width
     that I tried from 560 to 1,024, and at 1,280 and 1,366, but at none of them with a mouse. At
     320 pixels the comparison scrolls sideways by 22, so its 241 substituted shows as a 2 and part
     of a 4. It scrolls at 1,100 too.

4. **In high contrast, the shelf hides most of its units, and the legend loses its colors.**
   - Input: at 1,400 by 900, turn on `forced-colors: active`, as Windows' contrast themes do.
   - Right: the shelf shows its 5 units by type and days left, as SPEC.md asks.
   - Seen: it says "5 on the shelf" and draws one bag. The four that will be issued are invisible,
     so their days left can't be seen. The legend has no key beside "Issued", "Avoidable waste",
     "Oversupply" or "Missed order", though the chart still tells the two kinds of waste apart by
     color alone. Light and dark are alike.

### For the owner to decide

- **Should "The chart in words" say which units were saved?** A saved unit's row reads like any
  issued unit's, apart from its "Trace" link, and no row gives a verdict. A search for "saved" or
  "avoidable" finds nothing. It's the only way to reach the units of the earlier bug 2, so the
  reader has to know their numbers or page through some 230 rows for a month.
- **Should the period's handles give dates to a screen reader?** For November, "First day" and "Last
  day" have only the values 304 and 333. The cursor has its date and time.
