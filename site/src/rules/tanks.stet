// The four tanks, each with its couples, its water and what the keeper is given to work with.
import json { Json }
import ./breeding { Cycle, Pace }
import ./couple { Couple }
import ./layout { Kind, Layout }
import ./point { Point }
import ./seahorse { Seahorse, Stroke }
import ./swimming { Habitat }
import ./water { Flow, Stream, Water }

pub table Tank | title: Str     | grass: Int | currents: Int | feeders: Int | spring_tide: Int {
  first_light  | "First Light"  | 5          | 1             | 1            | 0
  outflow      | "The Outflow"  | 4          | 2             | 1            | 0
  spring_tides | "Spring Tides" | 6          | 1             | 1            | 48
  lagoon       | "The Lagoon"   | 7          | 2             | 2            | 32
}

pub Tank is Json

pub fn Tank.supply(self, kind: Kind) -> Int {
  match kind {
    :grass => @grass
    :current => @currents
    :feeder => @feeders
  }
}

pub table briefing(tank: Tank) -> Str {
  :first_light  => "Juno and Pip live too far apart to meet. Bridge the gap with grass, and hang a feeder where they'll pass."
  :outflow      => "The filter's outflow races through the middle of this tank. It will carry Iris across, but she has to get home again. Try facing currents into it."
  :spring_tides => "Two couples share one meadow, and the tide turns every week. A swim that's easy today may be too far in three days."
  :lagoon       => "Three couples, two streams and a tide. There is little grass to spare, so lay paths that they can share."
}

// How many young earn one, two and three stars.
pub table goals(tank: Tank) -> List<Int> {
  :first_light  => [100, 200, 300]
  :outflow      => [100, 200, 300]
  :spring_tides => [200, 400, 600]
  :lagoon       => [300, 600, 900]
}

pub fn Tank.stars(self, young: Int) -> Int { goals(self).count(goal => young >= goal) }

// The streams that come with a tank, which the keeper can't move.
pub table outflows(tank: Tank) -> List<Stream> {
  :outflow => [stream(500, 140, 90), stream(500, 271, 90), stream(500, 402, 90)]
  :lagoon  => [stream(330, 170, 50), stream(670, 390, -50)]
  else     => []
}

// The tide for each day of a fortnight, in eighths of a spring tide.
const tide_table = [0, 3, 6, 8, 8, 6, 3, 0, -3, -6, -8, -8, -6, -3]

// Days are counted from 1.
pub fn Tank.tide(self, day: Int) -> Flow {
  @spring_tide * tide_table[(day - 1).floor_mod(tide_table.size)] / 8
}

pub fn Tank.habitat(self, layout: Layout, day: Int) -> Habitat {
  // The perches are the residents' homes and the keeper's grass, and nothing else.
  claim every place: Point {
    result.perches.has(place)
      == (layout.has_at(:grass, place)
        or any couple in @couples() { couple.her.home == place or couple.him.home == place })
  }

  claim every place: Point { result.feeders.has(place) == layout.has_at(:feeder, place) }

  // The water has that day's tide, the tank's own streams, and one for each of the keeper's
  // currents.
  claim result.water.tide == @tide(day)
  claim result.water.streams
    == outflows(self) + layout.pieces
      .filter(piece => piece.kind == :current)
      .map(piece => Stream { center: piece.at, flow: if piece.flows_left { -45 } else { 45 } })

  homes = @couples().flat_map(couple => [couple.her.home, couple.him.home])
  Habitat {
    perches: homes + layout.of_kind(:grass).map(piece => piece.at),
    feeders: layout.of_kind(:feeder).map(piece => piece.at),
    water: Water {
      tide: @tide(day),
      streams: outflows(self) + layout.of_kind(:current).map(piece => piece.stream()),
    },
  }
}

// The couples as they are when a season opens.
pub fn Tank.couples(self) -> List<Couple> {
  claim 1 <= result.size <= 3
  claim every couple in result {
    couple.her.perch == couple.her.home
      and couple.him.perch == couple.him.home
      and couple.familiarity == 0
      and couple.cycle.young_born == 0
      and couple.cycle.young_lost == 0
      and couple.cycle.eggs_received == 60
  }

  match self {
    :first_light => [
      couple(resident("Juno", 12, 160, 350, 170), resident("Pip", 44, 840, 330, 160), 168, 216),
    ]
    :outflow => [
      couple(resident("Iris", 275, 130, 340, 160), resident("Moss", 95, 870, 340, 140), 168, 216),
    ]
    :spring_tides => [
      couple(resident("Pearl", 335, 90, 230, 170), resident("Finn", 190, 760, 390, 160), 168, 216),
      couple(
        resident("Saffron", 42, 250, 400, 160),
        resident("Reed", 130, 910, 220, 160),
        240,
        192,
      ),
    ]
    :lagoon => [
      couple(resident("Marina", 200, 70, 210, 180), resident("Ember", 16, 620, 400, 150), 168, 216),
      couple(resident("Opal", 290, 370, 400, 160), resident("Sol", 48, 930, 220, 160), 240, 192),
      couple(resident("Rosa", 345, 170, 390, 190), resident("Kelp", 110, 840, 390, 170), 180, 228),
    ]
  }
}

fn stream(x: Int, y: Int, flow: Flow) -> Stream { Stream { center: Point { x, y }, flow } }

fn resident(name: Str, hue: Int, x: Int, y: Int, stroke: Stroke) -> Seahorse {
  Seahorse { name, hue, home: Point { x, y }, stroke, perch: Point { x, y } }
}

// Both begin two days into their work, and he's carrying a small first brood.
fn couple(her: Seahorse, him: Seahorse, egg_hours: Int, brood_hours: Int) -> Couple {
  cycle = Cycle(Pace { egg_hours, brood_hours }, egg_hours - 48, brood_hours - 48, 60)
  Couple { her, him, cycle }
}
