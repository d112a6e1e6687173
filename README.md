# The Seahorses' Morning Dance

A puzzle in an aquarium. She ripens eggs while he carries the last brood, and their two clocks
drift apart unless they meet each dawn and dance. You place grass, currents and feeders so that
these weak swimmers can find each other, and raise as many young as you can in 28 days. There are
four tanks, with up to three couples.

It's a web page made of HTML and SVG, written in Stet. Stet's pages are experimental, and this one
has been tried only in Chromium.

    stet run --watch    # serves it at http://127.0.0.1:8080, and needs Node 22.15 or later
    stet prove          # proves the claims
    stet test           # runs the tests, some of them in Chromium
    stet release        # writes the site to site/dist

## How to use it

- Choose grass, a current or a feeder, and press the water to place it. Drag a piece to move it.
  Dotted lines forecast the next dawn as you drag, and a ring shows the reach of whoever is stuck.
  For the couple that you follow, dashed lines go on to food and solid ones go home. A cross marks a
  feeder or a home that isn't reached.
- **Watch the dawn** plays a day. You can also skip a day or a week, or skip to trouble.
- The paired calendar shows every dance, near miss, transfer of eggs and birth, and the days still
  to come are hatched. Pick a past day to read about it, watch it again, go back to it or use its
  layout.
- Your tanks are saved in the browser. Undo takes back up to 200 moves or days, until you reload,
  change tanks or play in another tab. **How it works** lists the keys.

## Presses

- **A double-click on a button does only what that button says,** and only to the day or the piece
  that was chosen. When a press makes a button go, move or stand for another day, a second press on
  that spot within half a second does nothing, by mouse or by finger. Buttons that stay put, such as
  **Skip a day** and Undo, count every press.
- **A tap on a piece selects that piece, and changes nothing in the tank.** It's the piece nearest
  the finger, whichever was placed first, and it stays selected when the finger lifts. A sleeper's
  grass can be selected too. During a show, a press on the tank only ends the show.
- **A finger that stays within 8 px of where it landed is tapping.** It leaves a piece exactly where
  it was, with nothing to undo, and on open water it places one where it landed. Once it has gone
  further it's dragging, even if it comes back. A mouse or a pen drags from its first move.
- **On a phone that's on its side,** the tools are above the tank and the buttons that pass time are
  beside it, so that they can all be in sight together. The tank is at least 370 px wide, and a
  swipe on those buttons scrolls the page. Any window that's at most 500 px high and at least 560
  wide is laid out like this.

## Looking ahead

- **The outlook** is how the remaining days would go if the tank were left as it is. It follows
  every change, even during a drag. Beside the goal are the young and stars that the season would
  end with, and the first day of trouble from today on. A finished season has no outlook.
- A day has **trouble** if, for any couple, there's no dance, eggs are let go, or either partner
  can't reach food or get home. In a tie, the first couple listed is named. The page says "All is
  ready" only if there's no trouble to come.
- **Skip to trouble** plays the days before the first trouble, or the rest of the season if there's
  none, as one step of Undo. It's disabled when the trouble is today or the season is over.
- **Pick a later day** in the calendar to preview it. Picking the first trouble does too, and
  follows that couple. The tank, the cards and the diary then show that day. Arranging still
  changes today's tank, where only today's sleepers hold grass in place, and the preview follows.
- A preview ends with **Back to today**, on picking today or a past day, watching a day or
  reloading, and when the date or the tank changes. Watching and skipping start from today.
- When a day is previewed or watched, the card's clocks and figures are from just before its dawn.
- **Losses** are shown on played days and in the outlook alike. The calendar marks whoever is hungry
  or stranded, a day's story says how many young he loses, and the ending adds up the young lost
  and the clutches let go.

Three things must always hold:

- If the tank is left alone, every remaining day goes exactly as the outlook showed.
- Looking ahead passes no day, earns no star, saves nothing and adds no step to Undo.
- Every egg that a father has received is born, reported lost, or still in his pouch.

## Using an earlier layout

- **Use this layout,** in a played day's diary, arranges today's tank as it was on that day: the
  grass, the feeders, and the currents, each facing as it did. Pieces placed since then return to
  the supplies, and those removed come back. It doesn't ask first.
- It's one step of Undo, and is saved like any other move. It ends a show, leaves no piece selected
  and says what was done. The diary stays on its day.
- It works in a finished season too, so that **Try again** starts from that layout.
- It's disabled while the tank has the same pieces in the same places, with its currents facing the
  same ways, in whatever order they were placed.
- **It's refused if it would leave a sleeper in open water,** as any other move is, even in a
  finished season. Nothing changes. The page names the sleeper, and says that going back to that
  morning gets the layout, but gives up the days since.

Two things must always hold:

- Using a layout passes no day, and changes no played day, no score and no star.
- One Undo puts every piece back where it was.

## The rules that it keeps

Her clock counts down to ripe eggs, and his to an empty pouch. These rules are proved for any couple
in any water, by the claims on `live_day` in site/src/rules/couple.stet.

- **Partners adjust their timing only on mornings when they meet.** They dance exactly when their
  swims at dawn end in the same place. On any other day both clocks just run on by 24 hours, and
  hers starts afresh if her eggs have waited two dawns.
- **An adjustment never leaves them further out of step,** and brings them closer unless they're
  within an hour already. Each minute of the dance lets each move its clock by an hour. They use all
  the hours that help, and never overshoot. Being in step doesn't save eggs that have already waited
  two dawns.
- **Eggs pass only to an empty pouch,** and only at a dance. At a dance they do pass if her eggs are
  ripe and his pouch is empty.
- **The young born never outnumber the eggs received,** in any one brood or in total. A brood is
  born when it's due. It shrinks only on a day when its father goes hungry or can't get home, and
  then by a tenth, rounded up. The day reports exactly how many he loses.
- **Each swim ends at a perch that's within the seahorse's reach,** once the current is allowed for.
  Reach grows with energy, and a father has less in the three days before a birth. A day's swims
  join up from where it woke to where it sleeps.
- **Each swim takes the perch in reach that's nearest its goal.** That's its partner at dawn, then
  the nearest feeder, and then home. It has 3, 2 and 4 swims for those, and gives up early only if
  no perch in reach is nearer, or it has found food. A meal and a night at home add energy, up to a
  limit, and any other day costs some.

These are proved elsewhere in site/src/rules.

- **Swimming against the water shortens a swim.** If 4 cm of flow is against a seahorse everywhere
  between two perches, it gets at most its reach less 4 cm across the tank. The flow is the tide and
  the currents together, up to 9 cm. Where it varies, a swim feels the average at eight evenly
  spaced points, so one that clips a current's corner may not feel it. How near that is to the true
  average is only tested.
- **Dances grow with familiarity,** from 2 minutes to 9, and never lose a figure. Each meeting adds
  one to a couple's familiarity.
- **A near miss** is exactly a dawn with no dance that ends with partners within 25 cm.
- **Every day of a season starts where the last one ended,** with that day's tide and the grass,
  feeders and currents that were in the tank then. So all of the above holds all season.
- **The forecast and the outlook are exactly the days that follow,** for as long as the tank is left
  alone. The outlook keeps the played days as they were.
- **The same layouts always give the same days.** A layout includes the order in which its pieces
  were placed, which breaks ties. So removing a piece and placing it again on the same spot can,
  rarely, change a season and its stars.
- **The first trouble is the earliest one to come,** with the first couple listed who have it. Skip
  to trouble plays all the days before it, or the rest of the season if there's none.
- **The season's totals are the sums of its days' births, losses and dances.** On every day, a
  couple's eggs that passed, with the 60 that he began with, equal the young who were born, were
  reported lost or are in his pouch. Counting the clutches let go is only tested.
- **Placing, moving or removing a piece** never exceeds the supplies, leaves a sleeper in open
  water, or changes another piece or a past day. It's refused only if that kind has run out, or the
  piece is a sleeper's only perch. Going back to a morning restores that morning's layout.
- **Using a played day's layout** gives just the pieces that were in the tank then, and keeps every
  played day's layout, so no day passes and the days and the score are the same. It's refused
  exactly when it would leave a sleeper in open water, and then it changes nothing.
- **The piece found for a press is the nearest,** if any is close enough. Otherwise it's the nearest
  stem under the press, when stems can be taken, or else none. Working out where the press was, and
  selecting that piece, are only tested.

**Where the proofs stop.** They cover what the rules work out, and not what the page shows or does
with a press. They don't rule out a panic: sums and ranges that the compiler couldn't prove safe are
checked as the page runs. A saved season's length, places and ids are checked as it's loaded, but
one that's been edited by hand can have more pieces than the tank supplies, or no grass under a
sleeper.

These are only tested:

- Each tank's own tides, streams, supplies and stars, and that its three stars can be earned.
- That the page's handlers use those rules, and saving, Undo and Redo. A test fails if a change to
  the rules alters one of four sample seasons, since it would alter people's saved ones too.
- That a tab which has missed another's save never writes over it.
- That looking ahead saves nothing and leaves the date, the stars and Undo alone, and when a preview
  begins and ends.
- That using a layout is one step of Undo, leaves the stars alone, keeps within the supplies and
  ends a show, and when its button is disabled.
- That a second press on a button does nothing more, unless that button stays put. Each kind of
  button is tried, by mouse and by finger.
- Where a tap ends and a drag begins, and that the tank fits a phone on its side. Touch is emulated
  in those tests, and no real phone has been tried.
- That a couple are never said to be in step if daily dances would still lose their clutch.
- All that the page draws and says, including the forecast, the animation and distances in
  centimeters. Each couple's row of the calendar is read back for a whole season in two tanks,
  and so is an outlook, against the same days once they're played.
- That tags keep clear of heads, and that seahorses who share a perch all hold it.
- That nothing panics.

## What the owner has settled

- **A swim feels the average of eight samples** of the current, and not the exact average.
- **Only layouts are saved,** and the season is worked out from those. So a change to the rules or
  the tanks also changes the seasons that people have saved.
- **A save with more pieces than the tank supplies still plays,** and can earn stars.
- **Starting again and going back don't ask first.**
- **A sleeper holds back a layout in a finished season too.**
- **Of two perches or feeders that are exactly as near, a seahorse takes the one placed first.** So
  the same pieces, placed in another order, can very rarely give another outlook while **Use this
  layout** is disabled. Moving any piece enables it, and it brings back the order too.
- **The cards of couples who aren't followed stay brief,** so they don't warn of lost eggs.
- **A tag may cover a feeder.**

## What was decided where the brief is silent

- Nothing is random.
- A seahorse has 3 swims to find its partner, 2 to find food and 4 to get home. It never swims away
  from its goal, so it won't take a detour. Currents run only left or right.
- A day with a meal and a night at home adds reach, and makes her clutches larger. Any other day
  does the opposite, and costs him a tenth of his brood. He swims less far in his last three days.
- One that can't get home sleeps where it is, and grass can't be moved from under it, unless a coral
  or another tuft is in the same place.
- Each minute of a dance lets each partner move its clock by an hour. Familiarity never fades.
- Ripe eggs last for two dawns. A near miss is a dawn that ends with partners within 25 cm.
- She takes the first swim at dawn, and then they take turns. Food reaches 11 cm from a feeder.
- A tank keeps the most stars that it has ever earned, even after Undo or a new season.
- Picking today or a later day ends a show. Today's diary is its forecast. A preview belongs to one
  tab, and outlasts an Undo that only moves a piece. It leaves the score and the young who swim in
  the background as they are today.
- A sleeper holds back a whole layout, since keeping just its tuft would give a tank that was never
  played, and might take more grass than there is. **Go back to this morning** still works then.
- "All is ready" is said only before the first dawn, as the other hints are.
- A second press is on the same spot if it's within 24 px of the first. A button has moved once it's
  no longer under that first press. One whose words change has gone, so a double-click on **Watch
  the dawn** doesn't stop the show, and one on **Stop watching** doesn't play another day. Keys
  always count.
- All tabs show the same tank. One that has missed a save drops its next move, catches up and says
  so. A save that can't be read gives a fresh page, and its text is kept as "seahorses.unread".
- The page is always dark, as an aquarium's hall is.

## Where things are

| In site/src | |
|-|-|
| rules/ | The water, swimming, breeding, a day, a season, its trouble and the piece under a press, with no vars or views |
| rules/proofs/ | The lemmas about a whole season |
| show/ | Turns a day into acts and poses, also with no vars or views |
| story.stet | Puts a day into words |
| state/ | What's saved, dragging, double-clicks, the outlook, playback and the shortcuts |
| drawing/ | The SVG for seahorses, scenery, pieces, forecasts and the calendar's marks |
| views/ | The page's panels, which app.stet lays out |

It uses Stet's look, icons, tabs, dialog, toasts, tooltips and shortcuts, and extra/undo. It leaves
out extra/data_table, since the calendar is a drawing of a timeline with nothing to sort or filter,
and extra/zoomable, since a drag in the tank has to move a piece and not the view.
