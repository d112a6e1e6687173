// Layouts that several files' tests share.
import ./layout { Kind, Layout, Piece }
import ./point { Point }
import ./tanks { Tank }

// Every current here flows to the left.
pub fn arranged(
  grass: List<(Int, Int)>,
  feeders: List<(Int, Int)> = [],
  currents: List<(Int, Int)> = [],
) -> Layout {
  var layout = Layout {}
  for (kind, places) in [(Kind.grass, grass), (Kind.feeder, feeders), (Kind.current, currents)] {
    for (x, y) in places {
      layout.put(Piece { ..layout.new_piece(kind, Point { x, y }), flows_left: true })
    }
  }

  layout
}

// A layout that earns three stars if it's left alone all season.
pub fn solution(tank: Tank) -> Layout {
  match tank {
    :first_light => arranged([(340, 320), (520, 300), (680, 320)], [(500, 220)])
    :outflow => arranged(
      [(290, 330), (450, 310), (600, 310), (740, 330)],
      [(600, 230)],
      [(500, 300), (500, 320)],
    )
    :spring_tides => arranged(
      [(660, 310), (330, 360), (800, 250), (210, 310), (570, 340), (460, 310)],
      [(590, 360)],
    )
    :lagoon => arranged(
      [(470, 340), (340, 340), (840, 280), (580, 270), (730, 270), (220, 250), (610, 280)],
      [(530, 390), (550, 370)],
    )
  }
}
