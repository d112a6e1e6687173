// Draws a seahorse in a pose.
import ./anatomy
import ./vector { Vector }

const size = 1.15

pub data Pose {
  at: Vector,
  // This is 1 to the right and -1 to the left, and is in between during a turn.
  facing: F64 = 1.0,
  // These two are in degrees, and are positive for leaning forward and looking down.
  lean: F64 = 0.0,
  nod: F64 = 0.0,
  // This is in degrees to the right, whichever way it faces. Its tail stays where it is.
  tilt: F64 = 0.0,
  // This goes from 0 to 1 as a dancer brightens.
  glow: F64 = 0.0,
}

// A place that's this far from the tail while the seahorse is upright, and tilts with it.
pub fn Pose.beside(self, x: F64, y: F64) -> Vector {
  (sine, cosine) = (@tilt.to_radians().sin(), @tilt.to_radians().cos())
  @at.moved(x * cosine - y * sine, x * sine + y * cosine)
}

// The middle of its head, while it's at rest.
pub fn Pose.head(self) -> Vector { @beside(-19.0 * size * @facing, -81.0 * size) }

// `fullness` goes from 0 to 1 as her eggs ripen, or as his brood grows.
pub view Creature(hue: Int, is_male: Bool, fullness: F64, pose: Pose) {
  // A seahorse is thin from the front, but it never vanishes.
  live width = size * max(pose.facing.abs(), 0.35).copysign(pose.facing)

  <g
    class="creature"
    style.--hue={hue}
    style.--glow={pose.glow.round_to(2)}
    transform="translate({pose.at.svg()}) rotate({pose.tilt.to_fixed(1)}) scale({@width.to_fixed(2)} {size}) rotate({pose.lean.to_fixed(1)} -20 -20)"
  >
    <g class="bobbing">
      <circle class="halo" cx="-24" cy="-48" r="72" fill="url(#halo)"/>
      <g class="fin">
        <path d="M -37 -46 Q -50 -52 -55 -43 Q -57 -33 -51 -25 Q -44 -22 -35 -29 Z"/>
        <path class="rays" d="M -37 -42 l -16 -3 M -37 -38 l -18 1 M -36 -34 l -16 6"/>
      </g>
      if is_male {
        <ellipse
          class="pouch"
          cx={-25.0 + 4.0 * fullness}
          cy="-27"
          rx={6.0 + 9.0 * fullness}
          ry={11.0 + 5.0 * fullness}
        />
      }
      <path class="skin" d={anatomy.body}/>
      <path class="breast" d={anatomy.breast}/>
      <path class="rings" d={anatomy.rings}/>
      if not is_male { <Roe ripeness={fullness}/> }
      <Head nod={pose.nod}/>
    </g>
  </g>
}

view Roe(ripeness: F64) {
  <g class="roe" opacity={ripeness}>
    for (x, y) in [(-23, -50), (-20, -45), (-25, -44), (-21, -39), (-26, -38), (-24, -33)] key y {
      <circle cx={x} cy={y} r={1.2 + 1.3 * ripeness}/>
    }
  </g>
}

view Head(nod: F64) {
  <g class="head" transform="rotate({nod.to_fixed(1)} -29 -78)">
    <path class="skin" d="M -33 -84 l -4 -8 l 5 2.5 l 0.5 -6.5 l 3.5 5.5 l 4 -4.5 l 0.5 9 Z"/>
    <path
      class="skin"
      d="M -35 -80 Q -33 -89 -24 -87.5 Q -18 -86.5 -16 -81 Q -13 -76.5 -4 -74.5 Q -0.5 -75.5 -1 -72.5 L -2.5 -68.5 Q -4 -67.5 -5.5 -69.5 Q -13 -72 -19 -70.5 Q -26 -67 -31 -71"
    />
    <path class="rings" d="M -27 -81 q -4 5 0 10"/>
    <circle class="eye" cx="-21" cy="-80" r="3.1"/>
    <circle class="pupil" cx="-20.4" cy="-79.8" r="1.8"/>
  </g>
}
