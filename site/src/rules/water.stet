// How the water moves. A flow is how far it carries a seahorse during one swim from perch to
// perch, and is positive to the right.
import ./point { Point }

pub const stream_length = 300
pub const stream_depth = 130

// However many streams overlap, the water moves no faster than this.
pub const max_flow = 90

pub type Flow = Int where -max_flow <= it <= max_flow

// A band of moving water, with its middle at `center`.
pub data Stream { center: Point, flow: Flow }

// The tide moves the whole tank, and each stream adds to it.
pub data Water { tide: Flow = 0, streams: List<Stream> = [] }

fn Stream.covers(self, place: Point) -> Bool {
  (place.x - @center.x).abs() * 2 <= stream_length
    and (place.y - @center.y).abs() * 2 <= stream_depth
}

pub fn Water.flow_at(self, place: Point) -> Flow {
  from_streams = @streams.sum(stream => if stream.covers(place) { Int(stream.flow) } else { 0 })
  (@tide + from_streams).clamp(-max_flow, max_flow)
}

const samples = 8

// The average flow along the straight line between two places.
pub fn Water.drift(self, from: Point, to: Point) -> Flow {
  var total = 0
  for sample in 0..samples {
    // Each sample is from the middle of its stretch, so the way back meets the same water.
    ahead = 2 * sample + 1
    behind = 2 * samples - ahead
    total += @flow_at(Point {
      x: (from.x * behind + to.x * ahead) / (2 * samples),
      y: (from.y * behind + to.y * ahead) / (2 * samples),
    })
  }

  total / samples
}
