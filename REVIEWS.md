# Reviews

## 2027-01-09, at 90db576

One small bug was found, and none in the rules. Places are in cm across and down.

**What was tried,** on the built page in Chromium:

- 5,450 random steps in the four tanks: arranging, skipping, watching, previewing, going back, using
  a layout, Undo, Redo and reloading. After each, the score, the outlook, the first trouble and the
  diary agreed with a separate model of the rules, and supplies and sleepers were respected.
- Keys and the right button during a drag, a release outside the tank, touch, double-clicks, 210
  moves and then 200 Undos, and widths from 320 to 2,500 px.
- A save cut short, storage that fills and is then freed, and a second tab changing tanks during a
  show. Nothing was lost without warning, apart from the save that was cut, whose text was kept.

### Bug: a double-click on a button also does something that wasn't asked for

The change is saved and isn't announced, though it can be seen, and Undo takes it back until a
reload. These were in a window of 1400 by 1000, with 120 ms between the clicks. S is First Light
with grass at (34, 32), (52, 30) and (68, 32), and a feeder at (50, 22).

| Input | Right answer | What it did |
|-|-|-|
| Play out a season with S, with Current as the chosen tool. Double-click **Try again**. | Day 1 with S, and an outlook of 300 young. Trying again keeps the tank as it is. | It added a current at (42, 30), and the outlook was 91 young and no stars. With Grass chosen, it added a tuft. |
| Play eight days with S, and pick day 5. Double-click **Go back to this morning**. | Day 5, which is the morning that was picked. | It went back to day 4, so one more played day was thrown away. |
| Play eight days with S, and preview day 15. Double-click **Back to today**. | The tank is unchanged, since looking ahead "saves nothing and adds no step to Undo". | It added a tuft at (66, 17). |

Double-clicking **Remove** likewise planted a tuft at (88, 17), and **On to The Outflow** planted one
at (54, 30) in that tank.

### For the owner to decide

README.md names both of these gaps, and each can cost a player stars.

1. **Should a sleeper hold back a layout in a finished season?** In Spring Tides, put grass at
   (66, 31), (33, 36), (80, 25), (21, 31), (57, 34) and (46, 31), and a feeder at (59, 36), for an
   outlook of 600 young. Play a day, move the first tuft to (61, 31), and play out the season, which
   ends with 171. Day 1's layout is refused because Finn is sleeping, though no dawn is left, and
   the ticket says that the button works then. **Try again** starts from the bad layout and clears
   the calendar, so after a reload the good one is gone. **Go back to this morning** on day 1 does
   bring it back, but the refusal doesn't say so. In the model, 325 of 1,555 seasons with up to
   three of those pieces moved a little ended in this refusal.
2. **Should the order in which pieces were placed matter?** In Spring Tides, put grass at (57, 34),
   (66, 31), (33, 36), (80, 25), (21, 31) and (46, 31), in that order, and a feeder at (62, 34). Play
   a day: the outlook is 600 young and 3 stars. Remove the first tuft, and put one back at (57, 34)
   with the keys. The tank looks the same, but the outlook is 580 young and 2 stars, and day 1's
   **Use this layout** is disabled. Moving a piece and then using it gives 600 again. Putting one
   piece back like this changed the young born in 5 of those 1,555 layouts.

## 2027-01-09, at 3e06da3

This looked where the review above didn't. One small bug was found, and none in the rules. The code
hasn't changed since that review, so its bug and its two questions are still open.

**What was tried,** on the built page in Chromium. Touch was emulated, and no real phone was used.

- Taps on pieces that are close together, taps that slip, a tablet, and a phone on its side.
- Two whole seasons watched with **Keep going**, in the Lagoon and Spring Tides. Both ended as their
  outlooks said, and no frame had a broken coordinate.
- All 28 days of 200 random layouts at a phone's width, for each couple. In those 9,800 views, the
  tags, the card and the diary agreed, and nothing panicked.
- Site data blocked, which plays on and warns. Coming back with the browser's Back button after
  another tab has played, which catches up and loses nothing.
- The keyboard's focus after Undo and **Try again**, forced colors, and a drag in the Lagoon with
  the processor slowed four times, which took about 0.1 s a move.

### Bug: a tap on a piece selects its neighbor, so the wrong one is removed or turned

It happens when a piece that was placed later is within about 2 cm. It was seen at 390 by 844 and
820 by 1180, with the tap on the exact middle of the piece. A mouse selects the right one. The ring
does show on the neighbor, and Undo takes the change back until a reload.

| Input | Right answer | What it did |
|-|-|-|
| In First Light, put grass at (34, 32), (52, 30) and (68, 32), and then a feeder at (52, 28). Tap the tuft at (52, 30), and then **Remove**. | The tuft goes, since it's the one that was tapped. | It removed the feeder and left the tuft. Tapping the tuft three times first made no difference. |
| Arrange the Outflow as in the ticket's case 3, with currents at (50, 30) and then (50, 32). Tap the one at (50, 30), and then **Turn around**. | The current at (50, 30) flows to the right. | It turned the one at (50, 32). |

### For the owner to decide

1. **Should a tap that slips move a piece?** At 390 by 844, with S, tap the third tuft and let the
   finger slip 4 px to the left. Chromium still counts that as a tap, but the tuft moves 1.1 cm,
   that's saved, and the outlook falls from 300 young to 43. Ignoring a slip would make the
   smallest drags harder.
2. **Should the tank fit a phone on its side?** At 844 by 390 it's taller than the window, and
   **Watch the dawn** is below it. Once it fills the window, a swipe up from the water doesn't
   scroll, and with S it planted a tuft at (72, 17). The 17 px margin beside the tank does scroll.
3. **Should every couple's card warn of lost eggs?** A couple who aren't followed get a line for
   each other kind of trouble. In the Lagoon, play nine days with just a tuft at (47, 34). Add grass
   at (34, 34), (84, 28), (58, 27), (73, 27), (22, 25) and (61, 28), and feeders at (53, 39) and
   (55, 37). Opal & Sol's card says only "They dance for 2 minutes", though she lets her eggs go
   that day. The calendar and the diary do show it.
4. **Should tags keep clear of feeders too?** On a phone, with S's feeder moved to (52, 24.5),
   "They'll dance here" hides its cup completely.
