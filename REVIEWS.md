# Reviews

## 2027-01-09, at 267ab7d

I drove the built site in Chromium by mouse, keys and emulated touch, at 320 to 1,400 pixels. A
separate model checked the chains, verdicts, balance, shelf and "By type" through some 1,600 saves
and take-backs, with Undo, Redo and reloads, under more than 50 drawn years, tables and levels. No
figure was wrong, and no rule of SPEC.md was broken. I also tried double clicks, a second tab (open,
frozen, and behind the Back button), damaged saved choices, and the fullest and emptiest years,
where no step took two seconds. I didn't try a real phone or another browser.

### Bugs

Each starts from a first visit.

1. **On a phone, a scroll that starts on a rule's slider changes the rule and clears every swap.**
   - Input: at 390 by 844 pixels with touch, press "Save this period's 8 avoidable units". The
     totals are 48, 219, 139. Put a finger on the Supply slider, 70 pixels left of its thumb, swipe
     straight up for 200 pixels, and lift it.
   - Right: the page scrolls, and that's all. README.md says that "a touch that turns into a scroll
     changes nothing", and the chart and the strip keep to that.
   - Seen: the page scrolls, Supply goes from 105% to 90%, the totals are 58, 110, 221, and the 8
     units' swaps are cleared. A toast says so and offers Undo, which a reload loses. "Hasty issues"
     does the same, and goes from 50% to 30%. A swipe from the thumb itself changes nothing.

2. **Some saved units can't be selected on their month's chart, in order to take them back.**
   - Input: at 1,400 by 900, press "Save this period's 8 avoidable units", and clear the selection.
     Click unit 1094, in the A+ lane on Nov 11. It arrived at 09:30 and is now issued at 10:19.
   - Right: it's selected, and offers "Take back its swaps". README.md has the reader select a thick
     line or a bag, and the ticket's manager reads through a month's saved units.
   - Seen: nothing is selected by a click on its dot, around it or on its dotted line, nor on its
     bag on the shelf at 10:00. It has left the list too. Unit 1047 can't be clicked in November or
     October, so that's 2 of the opening month's 8. With all 56 saved, five have no pixel that
     selects them in any month (514, 697, 728, 1047 and 1094), and nine at 390 pixels. "The chart in
     words" does select them, but nothing on the page sends the reader there.

3. **A tab that's behind goes on showing a slider's refused value.** This one is minor. I saw it
   only by writing the storage without an event, as choices.tests does for such a tab. Chromium's
   own frozen tabs caught up in time.
   - Input: in the page's console, set the local storage's `platelet-lifelines` to
     `{"rescued":[1089]}`. Then move Supply to 120%.
   - Right: the change is refused, and Supply shows 105% again. README.md says that the tab
     "catches up".
   - Seen: the toast says "It's up to date now", but the slider and its label stay at 120%, beside
     105%'s totals of 55, 219, 146. The totals for 120% are 33, 377, 92.

### For the owner to decide

README.md names each of these, so I haven't counted them as bugs.

- **Where chains have crossed, a take-back can keep the swaps that the manager turned down, and the
  page doesn't say so.** Should it warn, or show which orders will change?
  - Unit 160's chain is shown on the A+ orders of Feb 13, 22:35 and Feb 15, 19:13. Save the year's
    56 avoidable units, and take back 160. Neither order changes. Four others do, and the B+ order
    of Feb 12, 09:05 is the one that's missed. Saving just one month crosses chains too, in
    February, July and August.
  - It can happen even when the ticket's plain reversal would be safe. Save 73, save 43, take back
    73, and save 31. All ten of unit 43's swaps are now in place. Take back 43, and seven of them
    stay, which 31's chain shares. Orders 62 and 65, which were in neither chain, change, and 65 is
    missed in place of 121.
- **After a take-back, the year can show an order refused with its own type on the shelf.** Save
  November's 8 and take back 1090. The A+ order of Nov 24, 09:16 is missed, while A+ units 1128 and
  1132 wait for Nov 26. The ticket's case 3 asks for this, and the tip on "missed" explains it.
- **One change of rules and a reload lose every swap for good.** An earlier ticket settled that Undo
  needn't outlast a reload. There's more to lose now that swaps can be picked over one by one, and
  bug 1 makes that change by accident.
