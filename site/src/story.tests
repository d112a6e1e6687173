import ./rules/breeding { Pace }
import ./rules/layout { Layout, nearest_spot }
import ./rules/samples { almost, solution }
import ./rules/swimming { Habitat }
import ./rules/tanks { Tank }

fn texts(lines: [Line]) -> List<Text> { lines.map(line => line.text) }

fn cycle(ripe_in: Int, due_in: Int) -> Cycle {
  Cycle(Pace { egg_hours: 168, brood_hours: 216 }, ripe_in, due_in, 60)
}

test "clocks are said to be in step only within an hour" {
  expect [100, 101, 99].all(hours => timing(cycle(hours, 100)) == "Their clocks are in step.")
  expect timing(cycle(98, 100)) == "Her eggs are 2 hours ahead."
  expect timing(cycle(102, 100)) == "His pouch is 2 hours ahead."
}

// They start their second round 48 hours apart, and four dances of 6 minutes close that gap.
test "a couple in step say so, and a later birth tells of its own eggs" {
  season = Season(:first_light, List.filled(15, solution(:first_light)))
  expect texts(tell(season.entries[12].days[0]))
    == ["They dance for 7 minutes.", "They're in step already."]
  expect texts(waking(season.entries[14].days[0]))
    == ["Pip gives birth to 120 young, from 120 eggs."]
}

// On day 7 a current gets Rosa to Kelp, who hurries until he's due in an hour. That's too late.
test "a couple aren't said to be in step on the eve of losing their clutch" {
  var helped = solution(:lagoon)
  helped.put(helped.new_piece(:current, nearest_spot(510, 310)))
  season = Season(:lagoon, [Layout()] + List.filled(5, solution(:lagoon)) + [helped, helped])
  expect season.entries[7].days[2].night.were_eggs_dropped
  expect timing(season.entries[6].days[2].after.cycle) == "Her eggs won't keep until the next dawn."
}

// They wake on one perch, and have no other to go to.
fn day_together(cycle: Cycle) -> Day {
  couple = Tank.first_light.couples()[0]
  him = Seahorse { ..couple.him, perch: couple.her.perch }
  Couple { ..couple, him, cycle }.live_day(Habitat { perches: [] })
}

// Whether this clutch reaches his pouch, if they dance at every dawn from now on.
fn is_clutch_safe(cycle: Cycle) -> Bool {
  day = day_together(cycle)
  if day.night.were_eggs_dropped { return false }
  day.dance?.exchange is some(:eggs_passed(_)) or is_clutch_safe(day.after.cycle)
}

test "no couple who are said to be in step can lose their clutch by dancing every day" {
  for ripe_in in 1..=50 {
    for due_in in 1..=75 {
      var clocks = cycle(ripe_in, due_in)
      for _ in 0..4 {
        if timing(clocks).contains("in step") { expect is_clutch_safe(clocks) }
        day = day_together(clocks)
        if texts(tell(day)).any(text => text.contains("in step")) {
          expect is_clutch_safe(day.after.cycle)
        }

        _ = clocks.pass_night()
      }
    }
  }
}

test "a stranded father is named" {
  var day = copy Season(:first_light, [solution(:first_light)]).entries[0].days[0]
  day.after.him.perch = day.him.noon.end()
  expect texts(hardships(day)) == ["Pip can't get home."]
  day.after.her.perch = day.her.noon.end()
  expect texts(hardships(day)) == ["Juno and Pip can't get home."]
}

test "a hungry father loses young each day, until his pouch is empty" {
  entries = Season(:first_light, List.filled(8, Layout())).entries
  last_lines = entries.map(entry => texts(tell(entry.days[0])).last() else "")
  expect last_lines[..6] == [6, 6, 5, 5, 4, 4].map(young => "Pip loses {young} young.")
  expect last_lines[6..].all(line => line == "Juno and Pip can't reach food.")
}

test "a father who's both hungry and stranded loses one tenth a day, and not two" {
  entries = Season(:spring_tides, List.filled(15, almost(:spring_tides))).entries
  losses = entries.flat_map(entry => texts(tell(entry.days[0]))).filter(it => it.contains("loses"))
  expect losses == ["Finn loses 12 young.", "Finn loses 11 young.", "Finn loses 10 young."]
}
