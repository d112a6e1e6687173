// The parts of a tank that the keeper can't change.
import ../rules/point { Point, tank_height, tank_width }
import ./vector { scatter }

// Plants and corals are rooted at this depth.
pub const sand_level = 478

// The gradients that all the tank's drawings share.
pub view Paints() {
  <defs>
    <linearGradient id="sea" x2="0" y2="1">
      <stop offset="0" stop-color="#2a8fa0"/>
      <stop offset="0.45" stop-color="#13607a"/>
      <stop offset="1" stop-color="#0a3450"/>
    </linearGradient>
    <radialGradient id="sunrise" cx="0.5" cy="-0.1" r="0.8">
      <stop offset="0" stop-color="#ffdf94"/>
      <stop offset="0.25" stop-color="#ff9a6b" stop-opacity="0.85"/>
      <stop offset="0.55" stop-color="#c45fa0" stop-opacity="0.45"/>
      <stop offset="1" stop-color="#4a4ab8" stop-opacity="0"/>
    </radialGradient>
    <linearGradient id="ray" x2="0" y2="1">
      <stop offset="0" stop-color="#fff4d6" stop-opacity="0.2"/>
      <stop offset="1" stop-color="#fff4d6" stop-opacity="0"/>
    </linearGradient>
    <linearGradient id="sand" x2="0" y2="1">
      <stop offset="0" stop-color="#b9a783"/>
      <stop offset="1" stop-color="#6d6a5c"/>
    </linearGradient>
    <linearGradient id="stream">
      <stop offset="0" stop-color="#bfefff" stop-opacity="0"/>
      <stop offset="0.1" stop-color="#bfefff" stop-opacity="0.09"/>
      <stop offset="0.9" stop-color="#bfefff" stop-opacity="0.09"/>
      <stop offset="1" stop-color="#bfefff" stop-opacity="0"/>
    </linearGradient>
    <radialGradient id="halo">
      <stop offset="0" stop-color="#fff3c9" stop-opacity="0.5"/>
      <stop offset="1" stop-color="#fff3c9" stop-opacity="0"/>
    </radialGradient>
  </defs>
}

// `sunrise` goes from 0 to 1, and is how much of the dawn's color is in the water.
pub view Backdrop(sunrise: F64) {
  <rect width={tank_width} height={tank_height} fill="url(#sea)"/>
  <rect
    width={tank_width}
    height={tank_height}
    fill="url(#sunrise)"
    class="sunrise"
    style.opacity={sunrise}
  />
  for ray in 0..7 {
    top = 290 + ray * 62
    foot = -60 + ray * 165
    <path
      class="ray"
      style.--phase={scatter(ray)}
      d="M {top} 0 h 30 L {foot + 110} 470 h -100 Z"
      fill="url(#ray)"
    />
  }
  <path
    class="far-rocks"
    d="M 0 330 Q 40 290 90 335 T 190 380 Q 250 350 310 405 T 470 430 Q 560 385 640 420 T 800 370 Q 860 290 920 320 T 1000 290 V 500 H 0 Z"
  />
  for weed in 0..26 {
    height = 50.0 + 130.0 * scatter(weed + 40)
    <path
      class="far-weed"
      d="M {1000.0 * scatter(weed + 7)} 480 q -14 {-height / 4.0} 0 {-height / 2.0} t 2 {-height / 2.0}"
    />
  }
  <path d="M 0 462 Q 140 446 300 462 T 620 460 T 1000 456 V 500 H 0 Z" fill="url(#sand)"/>
  for pebble in 0..34 {
    size = 2.0 + 5.0 * scatter(pebble + 300)
    <ellipse
      class="pebble"
      cx={1000.0 * scatter(pebble + 100)}
      cy={470.0 + 26.0 * scatter(pebble + 200)}
      rx={size}
      ry={size * 0.55}
    />
  }
  <path class="surface" d="M -200 12 q 50 -9 100 0{" t 100 0".repeat(13)} V 0 H -200 Z"/>
}

// The branch of coral where a seahorse sleeps.
pub view Home(at: Point, name: Str, hue: Int) {
  live height = F64(sand_level - at.y)

  <g class="home" style.--hue={hue} transform="translate({at.x} {sand_level})">
    <path
      class="trunk"
      d="M 0 0 C 10 {-@height * 0.4} -8 {-@height * 0.6} 0 {-@height} q 3 -14 1 -26"
    />
    for branch in 0..(sand_level - at.y) / 28 {
      side = if branch % 2 == 0 { 1.0 } else { -1.0 }
      spread = side * (18.0 + 16.0 * scatter(hue + branch))
      <path
        class="branch"
        d="M 0 {-14 - branch * 24} q {spread} -2 {spread} -28 m {-spread * 0.2} 17 q {side * 16.0} -2 {side * 17.0} -15"
      />
    }
    <ellipse class="rock" cy="6" rx="38" ry="15"/>
    <text y="12">{name}</text>
  </g>
}
