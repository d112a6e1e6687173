// A tap on a piece selects that piece, and changes nothing in the tank.
import random
import test_tabs { BrowserTab, css }
import ../helpers {
  Device, millimeters_a_pixel, open_on, pieces, point, press_at, press_spot, prospect, save_of,
}
import ../rules/layout { Kind, Layout }
import ../rules/point as place { Point }
import ../rules/samples { arranged, solution }

with test_tabs

test "a tap on a tuft beside a feeder selects the tuft, and Remove takes that" {
  tufts = [(340, 320), (520, 300), (680, 320)]
  tab = open_on(:phone, :first_light, arranged(tufts, [(520, 280)]))
  press_at(tab, 520, 300, device: :phone)
  tab.tap("Remove")
  expect pieces(tab) == [
    "Grass, 34 cm across and 32 cm down",
    "Grass, 68 cm across and 32 cm down",
    "Feeder, 52 cm across and 28 cm down",
  ]
}

test "of two currents 2 cm apart, the one that's tapped is turned around" {
  device = each(Device.phone, :tablet)
  tab = open_on(device, :outflow, solution(:outflow))
  press_at(tab, 500, 300, device: device)
  tab.tap("Turn around")
  expect pieces(tab)[5..] == [
    "Current to the right, 50 cm across and 30 cm down",
    "Current to the left, 50 cm across and 32 cm down",
  ]
}

fn expect_press_to_select(tab: BrowserTab, device: Device, at: Point, id: Int) {
  saved = save_of(tab)
  press_at(tab, at.x, at.y, device: device)
  expect tab.attribute(css(".handle.selected"), "id") == "piece-{id}"
  expect tab.is_focused(css("#piece-{id}"))
  expect save_of(tab) == saved and tab.is_disabled("Undo")
}

// The pieces are on a grid of 12 mm, so a press within 4 mm of one is nearer to it than to any
// other.
test "in any crowd of pieces, a press selects the nearest, and changes nothing" {
  set_time_limit(120s)
  device = each(Device.phone, :tablet, :desktop)
  var rng = random.new(each(0..2))
  var places = List.filled_by(16, i => Point { x: 480 + 12 * (i % 4), y: 280 + 12 * (i / 4) })
  rng.shuffle(edit places)
  var layout = Layout()
  for at in places[..7] { layout.put(layout.new_piece(Kind.all[rng.below(3)], at)) }
  tab = open_on(device, :lagoon, layout)
  for piece in layout.pieces {
    near = Point { x: piece.at.x + rng.below(9) - 4, y: piece.at.y + rng.below(9) - 4 }
    expect_press_to_select(tab, device, near, piece.id)
  }
}

test "of two stems side by side, a press takes the nearer" {
  device = each(Device.phone, :desktop)
  tab = open_on(device, :first_light, arranged([(500, 200), (512, 250)]))
  expect_press_to_select(tab, device, Point { x: 511, y: 400 }, 2)
  expect_press_to_select(tab, device, Point { x: 501, y: 400 }, 1)
}

// Iris sleeps on the second tuft, and the feeder's ring lies over it.
test "a press on a sleeper's grass selects it, though a drag can't move it" {
  device = each(Device.phone, :desktop)
  layout = arranged([(300, 340), (520, 340)], [(520, 325)])
  tab = open_on(device, :outflow, layout, past: [layout])
  before = pieces(tab)
  expect_press_to_select(tab, device, Point { x: 520, y: 340 }, 2)
  expect tab.texts(css("[data-kind]")).size == 1
  point(tab, 520, 340)
  tab.pointer_down()
  point(tab, 700, 300)
  expect pieces(tab) == before
  tab.pointer_up()
  expect pieces(tab) == before and tab.is_disabled("Undo")
}

test "a tap on the water doesn't go on to press a button that appears under the finger" {
  tab = open_on(:tablet, :first_light, arranged([], [(500, 220)]))
  press_at(tab, 500, 220, device: :tablet)
  button = tab.bounding_box("Remove")
  tab.press("escape")
  press_spot(tab, (button.x + 20.0, button.y + 15.0), device: :tablet)
  expect pieces(tab).size == 2 and tab.is_visible("Remove")
}

fn selected_place(tab: BrowserTab) -> Text? { tab.attribute(css(".handle.selected"), "transform") }

test "a tap that slips leaves its tuft alone, but a drag that comes back moves it a little" {
  tab = open_on(:phone, :first_light, solution(:first_light))
  press_at(tab, 680, 320, device: :phone, slips: [(-4.0, 0.0)])
  expect selected_place(tab) == "translate(680 320)" and tab.is_disabled("Undo")
  expect prospect(tab) == "Outlook: 300 young and 3 stars"
  press_at(tab, 680, 320, device: :phone, slips: [(-30.0, 0.0), (-4.0, 0.0)])
  expect selected_place(tab) == "translate(669 320)"
  expect prospect(tab) == "Outlook: 43 young and no stars"
  tab.tap("Undo")
  expect selected_place(tab) == "translate(680 320)" and tab.is_disabled("Undo")
}

// The stops are in whole pixels. The first few paths are chosen for being at the limit.
fn paths(seed: Int) -> List<List<(F64, F64)>> {
  var rng = random.new(seed)
  var all: List<List<(F64, F64)>> = [
    [(8.0, 0.0), (0.0, 8.0), (-8.0, 0.0)],
    [(0.0, -9.0), (0.0, -2.0)],
    [(6.0, 6.0)],
    [(5.0, -6.0)],
  ]
  for _ in 0..6 {
    all.push(List.filled_by(3, _ => (F64(rng.below(17) - 8), F64(rng.below(17) - 8))))
  }

  all
}

test "along any path, a finger drags just if it ever gets more than 8 px from where it landed" {
  set_time_limit(120s)
  device = each(Device.phone, :tablet)
  has_tuft = each(true, false)
  tab = open_on(device, :first_light, arranged(if has_tuft { [(500, 300)] } else { [] }))
  tab.set_reduced_motion(true)
  scale = millimeters_a_pixel(tab)
  for path in paths(device.width) {
    press_at(tab, 500, 300, device: device, slips: path)
    is_tap = path.all(((right, down)) => right * right + down * down <= 64.0)
    (right, down) = if is_tap { (0.0, 0.0) } else { path[path.size - 1] }
    place = "translate({(500.0 + scale * right).round()} {(300.0 + scale * down).round()})"
    expect (path, selected_place(tab)) == (path, some(place))
    expect tab.is_disabled("Undo") == (has_tuft and place == "translate(500 300)")
    tab.press("ctrl+z")
  }
}

test "a mouse drags a piece however little it moves, even where there's a touch screen" {
  tab = open_on(:tablet, :first_light, arranged([(500, 300)]))
  point(tab, 500, 300)
  tab.pointer_down()
  point(tab, 503, 300)
  tab.pointer_up()
  expect selected_place(tab) == "translate(503 300)"
}
