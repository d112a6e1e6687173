// The words of a couple's forecast, which keep clear of the seahorses' heads and of each other.
import ../rules/couple { Day }
import ../rules/point { tank_height, tank_width }
import ./vector { Vector }

const tag_height = 26.0

// A square of this size holds a head, however it's tilted.
const head_size = 64.0

// Words shrink with the tank, so a small one needs them larger. Tags are placed by their size, so a
// style sheet can't do that, and this query repeats small-tank in site/window_sizes.css.
const small_tank = "(max-width: 600px), (max-height: 400px)"
const small_tank_scale = 1.9

data Tag { key text: Text, at: Vector, is_good: Bool = false }

fn Tag.width(self) -> F64 { 24.0 + 7.4 * F64(@text.size) }

pub view Tags(day: Day, heads: [Vector]) {
  var scale = 1.0

  task fit_window {
    loop {
      @scale = if Window.matches_media(small_tank) { small_tank_scale } else { 1.0 }
      await Window.wait_for(["resize"])
    }
  }

  for tag in spread(tags_of(day), heads, @scale) {
    <g class="tag" class.good={tag.is_good} transform="translate({tag.at.svg()}) scale({@scale})">
      <rect x={-tag.width() / 2.0} y="-13" width={tag.width()} height={tag_height} rx="13"/>
      <text y="5">{tag.text}</text>
    </g>
  }
}

// Each is where it would go if nothing were in the way.
fn tags_of(day: Day) -> List<Tag> {
  (hers, his) = (Vector.of(day.her.dawn.end()), Vector.of(day.him.dawn.end()))
  dawn = if day.dance is none {
    Tag { text: "{day.gap_in_centimeters()} cm apart", at: hers.toward(his, 0.5) }
  } else {
    Tag { text: "They'll dance here", at: hers.moved(0.0, -52.0), is_good: true }
  }

  stranded = [day.after.her, day.after.him].filter(one => not one.is_home())
  [dawn] + stranded.map(one => {
    Tag { text: "{one.name} will be stranded", at: Vector.of(one.perch).moved(0.0, 36.0) }
  })
}

data Patch { center: Vector, width: F64, height: F64 }

fn Patch.overlaps(self, other: Patch) -> Bool {
  2.0 * (@center.x - other.center.x).abs() < @width + other.width
    and 2.0 * (@center.y - other.center.y).abs() < @height + other.height
}

fn spread(take tags: List<Tag>, heads: [Vector], scale: F64) -> List<Tag> {
  var taken = heads.map(center => Patch { center, width: head_size, height: head_size })
  for edit tag in tags {
    wanted = Patch { center: tag.at, width: scale * tag.width(), height: scale * tag_height }

    // On a phone, it's just possible that there's room only on top of another tag.
    tag.at = nearest_clear(wanted, taken)
      else nearest_clear(wanted, taken[..heads.size])
      else panic("six heads can't fill the tank")
    taken.push(Patch { ..wanted, center: tag.at })
  }

  tags
}

// The nearest clear place in the tank is in line with the wanted one or against the edge of
// something, so only those are tried. Going sideways counts double, since it takes a tag away from
// the perch that it's about.
fn nearest_clear(wanted: Patch, taken: [Patch]) -> Vector? {
  (x, y) = (wanted.center.x, wanted.center.y)
  across = stops(x, wanted.width, taken.map(it => (it.center.x, it.width)), F64(tank_width))
  down = stops(y, wanted.height, taken.map(it => (it.center.y, it.height)), F64(tank_height))
  places = across.flat_map(left => down.map(top => Vector { x: left, y: top }))
  clear = places.filter(center => not taken.any(it => it.overlaps(Patch { ..wanted, center })))
  clear.min_by(place => (2.0 * (place.x - x)).hypot(place.y - y).to_int_clamped())
}

// Along one axis, where to try the middle of something of this size, among others' middles and
// sizes.
fn stops(wanted: F64, size: F64, others: [(F64, F64)], limit: F64) -> List<F64> {
  margin = size / 2.0 + 3.0
  beside = others.flat_map(((middle, other)) => {
    [middle - other / 2.0 - margin, middle + other / 2.0 + margin]
  })

  ([wanted] + beside).map(middle => middle.clamp(margin, limit - margin))
}
