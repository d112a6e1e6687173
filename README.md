# The Seahorses' Morning Dance

A puzzle in an aquarium. She ripens eggs while he carries the last brood, and their two clocks
drift apart unless they meet each dawn and dance. You place grass, currents and feeders so that
these weak swimmers can find each other, and raise as many young as you can in 28 days. There are
four tanks, with up to three couples.

It's a web page made of HTML and SVG, written in Stet. Stet's pages are experimental, and this one
has been tried only in Chromium.

    stet run --watch    # serves it at http://127.0.0.1:8080, and needs Node 22.15 or later
    stet prove          # proves the claims
    stet test           # runs the tests, some of them in Chromium
    stet release        # writes the site to site/dist

## How to use it

- Choose grass, a current or a feeder, and press the water to place it. Drag a piece to move it.
  Dotted lines forecast the next dawn as you drag, and a ring shows the reach of whoever is stuck.
- **Watch the dawn** plays a day. You can also skip a day or a week.
- The paired calendar shows every dance, near miss, transfer of eggs and birth. Pick a day to read
  about it, watch it again or go back to it.
- Your tanks are saved in the browser. Undo takes back a move or a day, until you reload or change
  tanks. **How it works** lists the keys.

## The rules that it keeps

These are proved for one day of any couple in any tank, in site/src/rules/couple.stet and the
files that it calls.

- **Partners adjust their timing only on mornings when they meet.** They dance exactly when their
  swims end in the same place. On any other day both clocks just run on by 24 hours, and hers starts
  afresh if her eggs have waited too long.
- **An adjustment never leaves them further out of step,** and one with any hours to spend brings
  them closer, unless they're within an hour already.
- **Eggs pass only to an empty pouch,** and only at a dance. At a dance they do pass if her eggs are
  ripe and his pouch is empty.
- **The young born never outnumber the eggs received,** in any one brood or in total.
- **Each swim ends at a perch that's within the seahorse's reach.** Against a current it gains no
  more than its reach less that current, and of the perches that it can reach it takes the one
  nearest its goal. A day's swims join up from where it woke to where it sleeps. Three things
  here are only tested: choosing the goal, working out the day's reach, and working out the current
  along a swim, which is an average of eight samples.
- **More familiarity never makes a dance shorter, or takes a figure out of it.** Each meeting adds
  one to a couple's familiarity. That dances do grow, from 2 minutes to 9, is only tested.

All the rest is only tested: that each day starts where the last one ended, feeding and strength,
the supplies, that every tank's three stars can be earned, saving and undo, and all that the page
draws and says, including the forecast, the calendar and the animation.

## What was decided where the brief is silent

- Nothing is random. Only each day's layout is saved, and the season is worked out from those. So a
  change to the rules or the tanks also changes the seasons that people have saved.
- A seahorse has 3 swims to find its partner, 2 to find food and 4 to get home. It never swims away
  from its goal, so it won't take a detour. Currents run only left or right.
- A day with a meal and a night at home adds reach, and makes her clutches larger. Any other day
  does the opposite, and costs him a tenth of his brood. He swims less far in his last three days.
- One that can't get home sleeps where it is, and grass can't be moved from under it.
- Each minute of a dance lets each partner move its clock by an hour. Familiarity never fades.
- Ripe eggs last for two dawns. A near miss is a dawn that ends with partners within 25 cm.
- The page is always dark, as an aquarium's hall is.

## Where things are

| In site/src | |
|-|-|
| rules/ | The water, swimming, breeding, a day and a season, with no vars or views |
| show/ | Turns a day into acts and poses, also with no vars or views |
| story.stet | Puts a day into words |
| state/ | What's saved, dragging, playback and the shortcuts |
| drawing/ | The SVG for seahorses, scenery, pieces and the calendar's marks |
| views/ | The page's panels, which app.stet lays out |

It uses Stet's look, icons, tabs, dialog, toasts, tooltips and shortcuts, and extra/undo. It leaves
out extra/data_table, since the calendar is a drawing of a timeline with nothing to sort or filter,
and extra/zoomable, since a drag in the tank has to move a piece and not the view.
