// Draws the tank's smallest things.
import ../show/specks { Speck }
import ./vector { scatter }

const fry_path =
  "M 7 -7 L 1 -9.5 L 0 -12 L -1.5 -10 Q -5.5 -9.5 -4.5 -4.5 L -4.2 -1.5 L -7 -1 L -6.5 2.5"
    + " L -3.8 2 Q -5 11 0.5 11 Q 4.5 10 2.5 6.5 Q 2.5 9.5 0.3 9.3 Q -3 8.5 -1 3.5 Q 4 -0.5 -1 -5"
    + " Q 2 -6 6.5 -5.3 Z"

// The nursery shows one fry for every this many young.
const young_per_fry = 15

pub view Specks(specks: [Speck]) {
  for i, speck in specks key i {
    <g class="speck" transform="translate({speck.at.svg()})" opacity={speck.opacity}>
      match speck.sort {
        :newborn => <path class="fry" d={fry_path}/>
        :egg => <circle class="egg" r="2.8"/>
        :sparkle => <path class="sparkle" d="M 0 -6 Q 0 0 6 0 Q 0 0 0 6 Q 0 0 -6 0 Q 0 0 0 -6"/>
      }
    </g>
  }
}

// The season's young, who drift in the bright water near the top.
pub view Nursery(young: Int) {
  <g class="nursery">
    for fry in 0..young.ceil_div(young_per_fry) {
      (x, y) = (60.0 + 880.0 * scatter(fry + 700), 95.0 + 85.0 * scatter(fry + 800))
      <g transform="translate({x} {y}) scale({if fry % 2 == 0 { 1 } else { -1 }} 1)">
        <path class="fry" style.--phase={scatter(fry)} d={fry_path}/>
      </g>
    }
  </g>
}
