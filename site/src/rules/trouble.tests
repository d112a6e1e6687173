import ./layout { Layout }
import ./samples { almost, eventful, solution }
import ./tanks { Tank }

// The young that the season would end with, and its first trouble from today on.
fn outlook(tank: Tank, layout: Layout, past: List<Layout> = []) -> (Int, Trouble?) {
  season = Season(tank, past)
  whole = season.left_alone(layout)
  (whole.young_born(), first_trouble(whole, season.today()))
}

fn on(day: Int, position: Size) -> Trouble? { Trouble { day, position } }

test "a tuft that's a little out makes trouble days later, for its own couple" {
  expect outlook(:first_light, almost(:first_light)) == (43, on(4, 0))
  expect outlook(:spring_tides, almost(:spring_tides)) == (547, on(12, 0))
  expect outlook(:lagoon, almost(:lagoon)) == (871, on(4, 1))
}

test "trouble that has gone by isn't counted, and today's is" {
  past = List.filled(14, almost(:spring_tides))
  expect outlook(:spring_tides, almost(:spring_tides), past: past[..13]).1 == on(14, 0)
  expect outlook(:spring_tides, solution(:spring_tides), past: past) == (547, none)
  expect outlook(:spring_tides, Layout(), past: eventful(:spring_tides)) == (339, none)
}

test "in a tie, the first couple listed is named" {
  expect outlook(:lagoon, Layout()).1 == on(1, 0)
}

test "each kind of trouble is enough by itself" {
  var day = copy Season(:first_light, [solution(:first_light)]).entries[0].days[0]
  expect not has_trouble(day)
  match each(0..6) {
    0 => day.dance = none
    1 => day.night.were_eggs_dropped = true
    2 => day.her.has_eaten = false
    3 => day.him.has_eaten = false
    4 => day.after.her.perch = day.her.noon.end()
    else => day.after.him.perch = day.him.noon.end()
  }

  expect has_trouble(day)
}
