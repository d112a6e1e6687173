// Layouts that several files' tests share.
import ./layout { Kind, Layout, Piece }
import ./plan { Plan }
import ./point { Point }
import ./season { Season, season_days }
import ./tanks { Tank }

// Every current here flows to the left.
pub fn arranged(
  grass: List<(Int, Int)>,
  feeders: List<(Int, Int)> = [],
  currents: List<(Int, Int)> = [],
) -> Layout {
  var layout = Layout()
  for (kind, places) in [(Kind.grass, grass), (Kind.feeder, feeders), (Kind.current, currents)] {
    for (x, y) in places {
      layout.put(Piece { ..layout.new_piece(kind, Point { x, y }), flows_left: true })
    }
  }

  layout
}

// A layout that earns three stars if it's left alone all season.
pub fn solution(tank: Tank) -> Layout {
  match tank {
    :first_light => arranged([(340, 320), (520, 300), (680, 320)], [(500, 220)])
    :outflow => arranged(
      [(290, 330), (450, 310), (600, 310), (740, 330)],
      [(600, 230)],
      [(500, 300), (500, 320)],
    )
    :spring_tides => arranged(
      [(660, 310), (330, 360), (800, 250), (210, 310), (570, 340), (460, 310)],
      [(590, 360)],
    )
    :lagoon => arranged(
      [(470, 340), (340, 340), (840, 280), (580, 270), (730, 270), (220, 250), (610, 280)],
      [(530, 390), (550, 370)],
    )
  }
}

// The solution with one tuft a centimeter or two out. It starts well, and then goes wrong: on day 4
// in First Light and the Lagoon, and on day 12 in Spring Tides.
pub fn almost(tank: Tank) -> Layout {
  match tank {
    :first_light => arranged([(340, 320), (520, 300), (670, 320)], [(500, 220)])
    :outflow => panic("there's no such sample for the Outflow")
    :spring_tides => arranged(
      [(660, 310), (330, 360), (800, 250), (210, 310), (570, 340), (450, 310)],
      [(590, 360)],
    )
    :lagoon => arranged(
      [(470, 340), (340, 340), (840, 280), (580, 270), (730, 270), (220, 250), (590, 280)],
      [(530, 390), (550, 370)],
    )
  }
}

// A whole season in which the keeper often leaves out a tuft, a different one each day. In Spring
// Tides that gives dances, misses, strandings, births and a lost clutch, on different days for
// each couple.
pub fn eventful(tank: Tank) -> List<Layout> {
  var past = List<Layout>()
  for day in 0..season_days {
    var plan = Plan { layout: solution(tank) }
    if day % 7 >= 3 or 10 <= day < 17 {
      id = 1 + day % plan.layout.of_kind(:grass).size
      _ = plan.remove(Season(tank, past), id) catch _ {}
    }

    past.push(plan.layout)
  }

  past
}
