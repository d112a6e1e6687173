// Draws grass, currents and feeders.
import ../rules/point { Point, tank_width }
import ../rules/seahorse { feeding_range }
import ../rules/water { Stream, stream_depth, stream_length }
import ./scenery { sand_level }
import ./vector { scatter }

// A tuft whose tallest blade passes through the perch. `seed` makes one tuft unlike another.
pub view Grass(at: Point, seed: Int) {
  live height = F64(sand_level - at.y)

  <g class="grass" style.--phase={scatter(seed)} transform="translate({at.x} {sand_level})">
    for blade in 0..6 {
      side = if blade % 2 == 0 { -1.0 } else { 1.0 }
      spread = side * (10.0 + 7.0 * F64(blade))
      length = @height * (0.5 + 0.5 * scatter(seed *% 9 +% blade))
      <path class="blade" class.back={blade > 2} d={blade_path(side * 4.0, spread, length)}/>
    }
    <path class="stem" d={blade_path(0.0, 0.0, @height + 34.0)}/>
  </g>
}

fn blade_path(root: F64, tip: F64, length: F64) -> Text {
  (low, high) = (-length * 0.4, -length * 0.75)
  "M {root - 4.0} 0 C {root + 3.0} {low} {tip * 0.4 - 12.0} {high} {tip} {-length}"
    + " C {tip * 0.4 - 1.0} {high} {root + 13.0} {low} {root + 4.0} 0 Z"
}

// The band of water that a stream moves, drawn flowing right and mirrored if it flows left.
pub view Flowing(stream: Stream) {
  <g
    class="stream"
    style.--lap="{lap_seconds(stream.flow)}s"
    transform="translate({stream.center.x} {stream.center.y}) scale({if stream.flow < 0 { -1 } else { 1 }} 1)"
  >
    <rect
      fill="url(#stream)"
      x={-stream_length / 2}
      y={-stream_depth / 2}
      width={stream_length}
      height={stream_depth}
    />
    for lane in 0..5 {
      y = (lane - 2) * 26
      <path
        class="streak"
        style.--phase={scatter(lane + stream.flow)}
        d="M {-stream_length / 2} {y} q 37.5 -6 75 0 t 75 0 t 75 0 t 75 0"
      />
    }
    for x in [-115, 0, 115] {
      <path class="chevron" d="M {x - 6} -47 l 10 8 l -10 8 M {x - 6} 31 l 10 8 l -10 8"/>
    }
  </g>
}

// Faint streaks that cross the whole tank.
pub view Tide(flow: Int) {
  live start = if flow < 0 { tank_width } else { 0 }
  live wave = if flow < 0 { -100 } else { 100 }

  <g class="tide" style.--lap="{lap_seconds(flow)}s">
    for lane in 0..8 {
      <path
        class="streak"
        style.--phase={scatter(lane) * 4.0}
        d="M {@start} {90 + 48 * lane} q {@wave / 2} -8 {@wave} 0{" t {@wave} 0".repeat(9)}"
      />
    }
  </g>
}

// How long a streak takes over one lap of its animation, so that faster water looks faster.
fn lap_seconds(flow: Int) -> F64 { (200.0 / F64(max(flow.abs(), 1))).round_to(2) }

pub view Pump(at: Point, flows_left: Bool) {
  <g class="pump" transform="translate({at.x} {at.y}) scale({if flows_left { -1 } else { 1 }} 1)">
    <circle r="16"/>
    <path d="M -8 0 H 8 M 2 -6 L 8 0 L 2 6"/>
  </g>
}

// A cup of shrimp on a line. They swarm out as far as a perch can be and still be fed.
pub view Feeder(at: Point) {
  <g class="feeder" transform="translate({at.x} {at.y})">
    <circle class="range" r={feeding_range}/>
    <g class="swarm">
      for shrimp in 0..30 {
        distance = 20.0 + F64(feeding_range - 25) * scatter(shrimp + 500)
        <ellipse cx={distance} rx="1.3" ry="2.4" transform="rotate({shrimp * 137})"/>
      }
    </g>
    <path class="line" d="M 0 {-at.y} V -16 l -13 12 M 0 -16 l 13 12"/>
    <path class="cup" d="M -15 -4 H 15 A 15 15 0 0 1 -15 -4 Z"/>
  </g>
}
