// A tap on a piece selects that piece, and changes nothing in the tank.
import test_tabs { BrowserTab, css }
import ../helpers { Device, open_on, pieces }
import ../rules/samples { arranged, solution }

with test_tabs

// The place is in the tank's own millimeters.
fn tap_at(tab: BrowserTab, x: Int, y: Int) {
  tab.finger_down(css("#tank"), F64(x), F64(y))
  tab.finger_up()
}

test "a tap on a tuft beside a feeder selects the tuft, and Remove takes that" {
  tufts = [(340, 320), (520, 300), (680, 320)]
  tab = open_on(:phone, :first_light, arranged(tufts, [(520, 280)]))
  tap_at(tab, 520, 300)
  tab.tap("Remove")
  expect pieces(tab) == [
    "Grass, 34 cm across and 32 cm down",
    "Grass, 68 cm across and 32 cm down",
    "Feeder, 52 cm across and 28 cm down",
  ]
}

test "of two currents 2 cm apart, the one that's tapped is turned around" {
  tab = open_on(each(Device.phone, :tablet), :outflow, solution(:outflow))
  tap_at(tab, 500, 300)
  tab.tap("Turn around")
  expect pieces(tab)[5..] == [
    "Current to the right, 50 cm across and 30 cm down",
    "Current to the left, 50 cm across and 32 cm down",
  ]
}
