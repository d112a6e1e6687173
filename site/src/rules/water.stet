// How the water moves. A flow is how far it carries a seahorse during one swim from perch to
// perch, and is positive to the right.
import ./point { Point }

pub const stream_length = 300
pub const stream_depth = 130

// However many streams overlap, the water moves no faster than this.
pub const max_flow = 90

pub type Flow = Int where -max_flow <= it <= max_flow

// A band of moving water, with its middle at `center`.
pub data Stream { center: Point, flow: Flow }

// The tide moves the whole tank, and each stream adds to it.
pub data Water { tide: Flow = 0, streams: List<Stream> = [] }

fn Stream.covers(self, place: Point) -> Bool {
  claim result == (-150 <= place.x - @center.x <= 150 and -65 <= place.y - @center.y <= 65)

  (place.x - @center.x).abs() * 2 <= stream_length
    and (place.y - @center.y).abs() * 2 <= stream_depth
}

pub fn Water.flow_at(self, place: Point) -> Flow {
  spec passing = @streams.filter(stream => stream.covers(place))
  claim result == (@tide + passing.sum(stream => Int(stream.flow))).clamp(-90, 90)

  from_streams = @streams.sum(stream => if stream.covers(place) { Int(stream.flow) } else { 0 })
  (@tide + from_streams).clamp(-max_flow, max_flow)
}

const samples = 8

// The flow at the place that's this many sixteenths of the way along a swim.
spec fn Water.flow_along(self, from: Point, to: Point, sixteenths: Int) -> Int {
  require 0 <= sixteenths <= 16

  @flow_at(Point {
    x: (16 * from.x + sixteenths * (to.x - from.x)) / 16,
    y: (16 * from.y + sixteenths * (to.y - from.y)) / 16,
  })
}

// The average flow along the straight line between two places.
pub fn Water.drift(self, from: Point, to: Point) -> Flow {
  claim result == [1, 3, 5, 7, 9, 11, 13, 15].sum(part => @flow_along(from, to, part)) / 8

  // However it's sampled, it's never outside the range of the flows that lie between the two.
  claim any place: Point { place.is_between(from, to) and @flow_at(place) <= result }
  claim any place: Point { place.is_between(from, to) and @flow_at(place) >= result }

  var total = 0
  for sample in 0..samples {
    // Each sample is from the middle of its stretch, so the way back meets the same water.
    ahead = 2 * sample + 1
    behind = 2 * samples - ahead
    total += @flow_at(Point {
      x: (from.x * behind + to.x * ahead) / (2 * samples),
      y: (from.y * behind + to.y * ahead) / (2 * samples),
    })
  }

  total / samples
}

pub proof fn the_way_back_meets_the_same_water(water: Water, from: Point, to: Point) {
  claim water.drift(from, to) == water.drift(to, from)
}
