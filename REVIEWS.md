# Reviews

## 2027-01-08, at 86909b3

I found one bug. Everything here was seen in the built page, in Chromium.

### Bug: a dismissed phase fault hides a new one at the same junction

**Input.** In the sample's evening plan, select Mill Gate. Set its east–west green to 14, and dismiss
"The east–west green is 14 s, and needs 15 s". Then set its north–south green to 2, where the minimum
is 10.

**The right answer.** Mill Gate is back in "Needs attention", with its red marks. She accepted one
green that's 1 s short, and has never seen or dismissed a 2 s green on the other street. The ticket
says that "a finding that she hasn't dismissed is never hidden", and README.md said that every fault in
a junction's phases has a finding. With the east–west green left at 40, the same 2 s green is listed.

**What it did.** The count stays at 4, with 1 dismissed. Mill Gate has no mark in the outline, on the
map or beside the chart, and the Evening tab has none. "What the last change did" lists nothing. No
warning anywhere names the 2 s green, even in Mill Gate's settings or after Bring back.

It also happens after the ticket's case 5. Set Mill Gate's north–south green to 21, dismiss "Too
little time to walk", and raise its minimum north–south green to 30. That green is now 9 s short, and
nothing is listed or marked.

### For the owner to decide

- **Dismiss all can take a finding that she hasn't read.** In the evening, type 60 as Library's
  offset, and click Dismiss all without pressing Enter. The click enters the offset, which makes a new
  finding, "stopped at Infirmary", and dismisses it. Where the edit moves the button, as typing 25 for
  Mill Gate's north–south green does, the click does nothing.
- **Lining up can blame protected runs when a window exists,** as README.md admits. Take junctions A
  to D on a 40 s cycle, with east–west greens of 16 and offsets of 20, 23, 23 and 18. Eastbound times
  are 31, 57 and 42, and westbound 26, 53 and 50. Protect A to B at 1 s, C to B at 2 s, and C to A at
  1 s. Eastbound says that all three are in the way, but offsets of 20, 0, 13 and 15 meet them and
  give a 1 s window. The message doesn't say that the search can miss.
- **A street with a steady window can say "Broken",** as README.md admits. In the morning, give
  Orchard Road's junctions cycles of 60, 30, 90 and 180, and line up eastbound. It says "Broken at
  Library" and tells her to regroup, though 24 s of every 180 get through all four.
- **Refusing to line up is slow with hundreds of protected runs.** On a 30 by 30 grid with all 1,057
  of the chart's runs protected, Eastbound froze the page for over 100 s. With 300 of them it succeeded
  in half a second. On 14 by 14 with about 500, a refusal took 3 to 6 s. I haven't counted this as a
  bug, since each run is protected by hand.
- **Ctrl+Z in a field undoes only the text, even after Enter.** Enter 60 as Library's evening offset,
  and press Ctrl+Z. The field says 72, while the plan keeps 60 until the field is left.

### What else I tried, and found right

- 400 random grids, with equal, halved and drifting cycles, cut greens and protected runs, against a
  separate model. Starts, the runs' ends and widths, and the counts of met runs and short cycles all
  agreed. In 1,200 presses to line up, no met run was lost, and the other plan never changed.
- Dismissing by a double click and from two tabs, sliding a light with all dismissed, and replacing
  the city and getting it back by undo and by file. With storage full, the page says that it can't save.
- Files that are cut short, doubled, empty, not text, or break a rule, which were all refused. Ones
  with a byte order mark, the largest id or a stale dismissal opened.
- Bad numbers in a field, and names with markup, emoji, Hebrew, 61 characters or another's name.

## 2027-01-08, second review, at 8a57c27

I looked where the review above didn't, and found two bugs. Both need uncommon input, and both were
seen in the built page, in Chromium. The code hasn't changed, so the bug above is still open.

### Bug: a slide that's cut off by a change of layout stays on the page, and is never saved

**Input.** On a first visit, in a window 1,440 pixels wide, slide Canal Bridge's lights from offset 37
to 69. Before letting go, narrow the window to 1,000 pixels. Let go, and then enter 10 as Canal Bridge's
offset. Turning a tablet with a finger on the lights also leaves the slide shown and unsaved: it did in
two of three tries, with emulated touch, from 1,180 pixels to 820.

**The right answer.** The slide is either saved or dropped. After that, the offset is the 10 that she
entered, and the start is 10 + 5 + 10 = 25, on the page, in the browser's save and in a file.

**What it did.** After she let go, the page showed offset 69, with windows of 6 s and 3 s in place of
35 s and 28 s. Nothing was saved, Undo was disabled, and there was no warning. When she entered 10, the
field and the outline said **42**, with a start of 57. "Save to a file" wrote 42, while the browser kept
10. The extra 32 s outlasted other edits, and went without a word at a reload or a change of plan.

### Bug: "Both ways" can break a working direction, on cycles that keep in step

**Input.** In the morning, give Elm School, Orchard Cross, Library and Infirmary their own cycles of 60,
30, 90 and 180, and offsets of 0, 0, 57 and 19. Orchard Road's westbound window is 24 s through all
four. Press Both ways.

**The right answer.** A window each way, the narrower being 8 s. These cycles keep in step as README.md
defines it, and it says that lining up carries on through such cycles and makes the narrower window as
wide as it can be. Offsets of 0, 18, 75 and 37 give 9 s eastbound and 8 s westbound, and a search of
every offset finds none better. With the same street entered from its other end, Both ways does find
9 s and 8 s.

**What it did.** Westbound became "Broken at Elm School", with no window at all, and the page told her
to regroup. Pressed on the best offsets, it narrowed both windows, to 4 s and 7 s. (The eastbound widths
are from a separate model.) These are the cycles under "Limits" in README.md, but that only admits
that the chart says "Broken" wrongly. Here the offsets are changed for the worse. "What the last
change did" does list the break.

### What else I tried, and found right

- About 11,000 random clicks, entries and slides, often with the test drive running. Nothing panicked.
  Reloads kept the timings, the protected runs and all six kinds of dismissed finding. In the last
  3,400 steps I also compared the fields with the saved city, and they agreed.
- Dropping rows above, on and below junctions and groups, into empty groups and where they can't go,
  and moving them by the keys. Scrolling and dragging in an outline of 196 junctions with long names.
- Leaving a half-typed field for another plan, street, row or light, by mouse and by touch. Each value
  went where it was typed. Tabbing and scrolling through the travel times of a street of 120 junctions.
- 60 random sets of choices in "Protect a run", and a double click on "Stop protecting".
- Several edits and an undo with storage full, and an unreadable save with storage full, which wasn't
  overwritten. Names with a null, a lone surrogate or a line separator didn't spoil the save.
- Grids with every whole street protected both ways. At 196 junctions, opening, editing and lining up
  each took under a second. At 900, the slowest was a refused line-up, at 4 s.
