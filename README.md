# The Seahorses' Morning Dance

This is a puzzle in an aquarium. A female seahorse ripens eggs while her partner carries the last
brood, and their two clocks drift apart unless they meet each dawn and dance. You place grass,
currents and feeders so that these weak swimmers can find each other, and raise as many young as you
can in 28 days. There are four tanks, with up to three couples.

It's a web page made of HTML and SVG, written in Stet. Stet's pages are experimental, and this one
has been tried only in Chromium. To start it, run the first of these commands in this folder, and
open the address.

    stet run --watch    # serves it at http://127.0.0.1:8080, and needs Node 22.15 or later
    stet prove          # proves the claims
    stet test           # runs the tests, some of them in Chromium
    stet release        # writes the site to site/dist

## Play a first season

The tank is 100 cm wide and 50 cm deep, and places are measured from its top left corner. Being a
centimeter out does no harm here.

1. The page opens in First Light, with Juno on the left and Pip on the right. They live too far
   apart to meet, so it says "Outlook: 30 young and no stars".
2. **Grass** is already chosen. Click the water at 30, 40, 50, 60 and 70 cm across, each time 33 cm
   down, which is level with the curl of Pip's tail. Dotted lines show how they'll swim at dawn, and
   the page says "They'll meet! Now hang a feeder close to a perch on their way."
3. Press **Feeder**, and click the very middle of the tank, 50 cm across and 25 cm down. The page
   says "All is ready. Watch the dawn." and "Outlook: 300 young and 3 stars". If it doesn't, drag
   the pieces until it does.
4. Press **Watch the dawn**. They meet, dance, eat and go home, and then it's "Day 2 of 28". The
   diary, under the calendar, says "Juno slows by 2 hours, and Pip hurries by 2 hours."
5. Press **Skip a week**, and pick day 7 in the calendar. The diary says "Pip gives birth to 60
   young, from 60 eggs." and "Juno passes 120 eggs to Pip."
6. Press **Skip to trouble**. There is none, so the season plays out. It ends with "Perfectly in
   step" and "300 young were born, after 28 of 28 possible dances." **On to The Outflow** opens the
   next tank.

**How it works,** at the top of the page, explains the game and lists the keys.

## What is proved, and what is only tested

The claims in site/src/rules prove these, for any couple, any water and any layout:

- The seahorses keep the first four rules that must always hold, and the rules under "The
  seahorses", on every day of a season. Each day starts where the last one ended, with that day's
  tide and the pieces that were in the tank then.
- The same layouts always give the same days. The forecast and the outlook are exactly the days that
  follow if the tank is left alone, and the outlook keeps the played days as they were.
- The first trouble is the earliest one to come, and skipping to it passes just the days before it.
- A season's totals are the sums of its days' births, losses and dances.
- Placing, moving or removing a piece changes no other piece and no played day. Using a layout gives
  just that day's pieces, and leaves the played days and the score alone. Going back to a morning
  restores its layout. Moves are refused exactly as "Arranging the tank" says, and then change
  nothing.
- The piece that's found for a press is the nearest one in range, or else the nearest stem that can
  be taken there, or else none.

The proofs cover what the rules work out, and not what the page shows or does with a press. They
don't rule out a panic, since sums and ranges that the compiler couldn't prove safe are checked as
the page runs. These are only tested:

- Each tank has its own tides, streams, supplies and stars, and its three stars can be earned.
- The current that a swim feels is near the true average, and the clutches let go are counted right.
- The page uses the proved rules, and keeps the others below: those for saving, Undo, Redo, other
  tabs, previews, shows, buttons, double-clicks and taps. That includes working out where a press
  was, and that using a layout keeps within the supplies and leaves the stars alone. Each kind of
  button is tried by mouse and by finger. Touch is emulated, and no real phone has been tried.
- The page draws and says the right things, and fits its window. The tests play the season above,
  and read back each couple's row of the calendar for a whole season in two tanks, both as an
  outlook and as it's played.
- Saved seasons come out as they did. A test fails if a change alters one of four sample seasons.
- Nothing panics.

## The rules

### What must always hold

- Partners adjust their timing only on mornings when they meet.
- Eggs pass only to an empty pouch, and only at a dance.
- The young born never outnumber the eggs received, in any one brood or in total. Every egg that a
  father has received, counting the 60 that he began with, is born, reported lost, or still in his
  pouch.
- Each swim ends at a perch that's within the seahorse's reach, once the current is allowed for.
- If the tank is left alone, every remaining day goes exactly as the outlook showed.
- Looking ahead passes no day, earns no star, saves nothing and adds no step to Undo.
- Using a layout passes no day, and changes no played day, no score and no star. One Undo puts every
  piece back where it was.
- A double-click on a button does only what that button says, and only to the day or the piece that
  was chosen.
- A tap on a piece selects that piece, and changes nothing in the tank.

### The seahorses

- **Swimming.** A seahorse has 3 swims to find its partner at dawn, 2 to reach the nearest feeder
  and 4 to get home. At dawn she goes first, and they take turns. Each swim takes the perch in reach
  that's nearest the goal, and never leads away from it, so there are no detours. It gives up early
  only if no perch in reach is nearer, or it has found food, which reaches 11 cm from a feeder. A
  day's swims join up from where it woke, and it sleeps where they end, even if that isn't home.
- **The water** runs only left or right. Its flow is the tide and the currents together, up to 9 cm.
  If 4 cm is against a seahorse all the way between two perches, it gets at most its reach less 4 cm
  across the tank. A swim feels the average flow at eight evenly spaced points, so one that clips a
  current's corner may not feel it.
- **Strength.** A day with a meal and a night at home adds energy, up to a limit, and any other day
  costs some. Energy lengthens a seahorse's reach, and makes her clutches larger. A father has less
  reach in the three days before a birth.
- **Dancing.** Partners dance exactly when their swims at dawn end in the same place. If they don't,
  but end within 25 cm, it's a near miss. Each dance adds one to their familiarity, which never
  fades. Dances grow with it from 2 minutes to 9, and never lose a figure.
- **Timing.** Her clock counts down to ripe eggs, and his to an empty pouch. With no dance, both run
  on by 24 hours. Each minute of a dance lets each partner move its clock by an hour. They use all
  the hours that help and never overshoot, so they never end further out of step, and they end
  closer unless they were within an hour already.
- **Eggs** do pass at any dance when hers are ripe and his pouch is empty. Ripe eggs last for two
  dawns. Then she lets them go and her clock starts afresh, even if the two are in step.
- **A brood** is born when it's due. It shrinks only on a day when its father goes hungry or can't
  get home, and then by a tenth, rounded up. The day reports exactly how many he loses.

### Arranging the tank

- Choose grass, a current or a feeder, and press the water to place it. Drag a piece to move it.
  A new piece is refused once that kind has run out.
- **A move that would leave a sleeper in open water is refused,** and the page names the sleeper. So
  its grass has to stay, unless a coral or another tuft is in the same place. One sleeper holds back
  the whole of an earlier layout, even in a finished season, and the page then adds that going back
  to that morning gets the layout, but gives up the days since.
- **Use this layout,** in a played day's diary, gives today's tank just the pieces that it had that
  day, with its currents facing as they did. Pieces placed since return to the supplies. It's saved
  like any other move, ends a show, leaves no piece selected and says what was done, and the diary
  stays on its day. It works in a finished season too, so that **Try again** starts from that
  layout. It's disabled while the tank has the same pieces in the same places and facing the same
  ways, in whatever order they were placed.
- **The order of placing** is part of a layout, and using a layout brings it back. Nothing is
  random, so of two perches or feeders that are exactly as near, a seahorse takes the one placed
  first. Removing a piece and placing it again on the same spot can therefore, rarely, change a
  season and its stars while **Use this layout** is disabled. Moving any piece enables it.

### Passing time and looking ahead

- **Watch the dawn** plays a day, and you can also skip a day or a week. **Skip to trouble** plays
  the days before the first trouble, or the rest of the season if there's none, as one step of Undo.
  It's disabled when the trouble is today or the season is over. All of these start from today.
- **A played day** can be picked in the calendar, to read about it, watch it again, or go back to
  its morning and that morning's layout. Going back, using a layout and starting again don't ask
  first.
- **The outlook** is how the remaining days would go if the tank were left as it is. It follows
  every change, even during a drag. Beside the goal are the young and stars that the season would
  end with, and the first trouble from today on. A finished season has no outlook.
- A day has **trouble** if, for any couple, there's no dance, eggs are let go, or either partner
  can't reach food or get home. In a tie, the first couple listed is named. The page says "All is
  ready" only if there's no trouble to come, and like its other hints, only before the first dawn.
- **Picking a later day previews it** in the tank, the cards and the diary. Picking the first
  trouble does too, and follows that couple. The score and the young in the background stay as they
  are today. Arranging still changes today's tank, where only today's sleepers hold grass in place,
  and the preview follows. Today's own diary is its forecast.
- **A preview ends** with **Back to today**, on picking today or a past day, on watching a day or
  reloading, and when the date or the tank changes. It belongs to one tab, and outlasts an Undo that
  only moves a piece.
- **A show ends** on picking today or a later day. A press on the tank ends it too, and does nothing
  else.

### Presses

- **A press takes the nearest piece** that's close enough, whichever was placed first, even a
  sleeper's grass. Failing that, while Grass is chosen, it takes the nearest stem that it's on. The
  piece stays selected when the finger lifts.
- **A finger is tapping** while it stays within 8 px of where it landed. A tap leaves a piece
  exactly where it was, with nothing to undo, and on open water it places one where it landed. Once
  the finger has gone further it's dragging, even if it comes back. A mouse or a pen drags from its
  first move.
- **A second press does nothing,** by mouse or by finger, if it's within half a second and 24 px of
  one that made a button go, move or stand for another day. A button has moved once it's no longer
  under the first press, and has gone if its words change, as those of **Watch the dawn** do.
  Buttons that stay put, such as **Skip a day** and Undo, count every press, and keys always count.

### Saving

- Your tanks are saved in the browser. Only layouts are saved, and each season is worked out from
  those, so a change to the rules or the tanks also changes the seasons that people have saved.
- Undo takes back up to 200 moves or days, until you reload, change tanks or play in another tab. A
  tank keeps the most stars that it has ever earned, even after Undo or a new season.
- All tabs show the same tank. One that has missed a save never writes over it, but drops its next
  move, catches up and says so.
- A save's length, places and ids are checked as it's loaded. One that can't be read gives a fresh
  page, and its text is kept as "seahorses.unread". One that's been edited by hand can have no grass
  under a sleeper, or more pieces than the tank supplies, and it still plays and earns stars.

### What the page shows

- Dotted lines forecast the next dawn, even during a drag, and a ring shows the reach of whoever is
  stuck. For the couple that you follow, dashed lines go on to food and solid ones go home, and a
  cross marks a feeder or a home that isn't reached.
- Tags keep clear of heads, but may cover a feeder. Seahorses who share a perch all hold it.
- The paired calendar shows every dance, near miss, transfer of eggs and birth, and the days still
  to come are hatched. In played days and the outlook alike, it marks whoever is hungry or stranded,
  and a day's story says how many young he loses. The ending adds up the young lost and the clutches
  let go.
- When a day is previewed or watched, the card's clocks and figures are from just before its dawn. A
  couple are never said to be in step if daily dances would still lose their clutch. The cards of
  couples who aren't followed are brief, and don't warn of lost eggs.
- In a window that's at most 500 px high and at least 560 wide, such as a phone on its side, the
  tools are above the tank and the buttons that pass time are beside it, so that all can be in sight
  together. The tank is at least 370 px wide, and a swipe on those buttons scrolls the page.
- The page is always dark, as an aquarium's hall is.

## Where things are

| In site/src | |
|-|-|
| rules/ | The water, swimming, breeding, a day, a season, its trouble and the piece under a press, with no vars or views |
| rules/proofs/ | The lemmas about a whole season |
| show/ | Turns a day into acts and poses, also with no vars or views |
| story.stet | Puts a day into words |
| state/ | What's saved, arranging by pointer and by key, the outlook, playback, and in viewing.stet, which day is on show |
| drawing/ | The SVG for seahorses, scenery, pieces, forecasts and the calendar's marks |
| views/ | The page's panels, which app.stet lays out |

The window's sizes are named and explained in site/window_sizes.css. Tests are beside the files that
they're about, and they share the steps in helpers.tests and the layouts in rules/samples.tests.

The page uses Stet's look, icons, tabs, dialog, toasts, tooltips and shortcuts, and extra/undo. It
leaves out extra/data_table, since the calendar is a drawing of a timeline with nothing to sort or
filter, and extra/zoomable, since a drag in the tank has to move a piece and not the view.
