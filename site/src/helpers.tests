// Steps that the page's tests share.
import json
import test_tabs { BrowserTab, css, open_blank_tab }
import ./rules/layout { Layout }
import ./rules/plan { Plan }
import ./rules/tanks { Tank }

// Moves the pointer to a place in the tank, given in the tank's own millimeters.
pub fn point(tab: BrowserTab, x: Int, y: Int) { tab.point_at(css("#tank"), F64(x), F64(y)) }

pub fn press_at(tab: BrowserTab, x: Int, y: Int) {
  point(tab, x, y)
  tab.pointer_down()
  tab.pointer_up()
}

// Where each piece is, as a screen reader hears it.
pub fn pieces(tab: BrowserTab) -> List<Text> {
  List.filled_by(tab.count(css(".handle")), i => {
    tab.name_of(css(".handle:nth-child({i + 1} of .handle)"))
  })
}

// Opens the page in a tank that's been arranged already, after the days in `past`.
pub fn open_tank(tank: Tank, layout: Layout, past: List<Layout> = []) -> BrowserTab {
  tab = open_blank_tab()
  load(tab, tank, layout, past)
  tab
}

pub fn load(tab: BrowserTab, tank: Tank, layout: Layout, past: List<Layout>) {
  saved =
    json.fill(`{"tank": ?, "progress": [[?, {"plan": ?}]]}`, tank, tank, Plan { past, layout })
  tab.store(:local, "seahorses", saved)
  tab.visit("/")
}

// What's said beside the goal: how the season would end, and its first trouble.
pub fn outlook_of(tab: BrowserTab) -> List<Text> { tab.texts(css(".prospect, .trouble")) }

// Moves the piece with this id by a centimeter.
pub fn nudge(tab: BrowserTab, id: Int, arrow: Str) { tab.press_in(css("#piece-{id}"), arrow) }

// Where each seahorse is drawn. Its transform begins "translate(X Y)".
pub fn places(tab: BrowserTab) -> List<Text> {
  List.filled_by(tab.count(css(".creature")), i => {
    transform = tab.attribute(css(".creature:nth-child({i + 1} of .creature)"), "transform") else ""
    transform.cut(')').0.replace("translate(", "")
  })
}

// The window and the pointer that the page is used with.
pub table Device       | width: Int | height: Int | has_touch: Bool {
  desktop              | 1400       | 1000        | false
  narrow_window        | 390        | 844         | false
  phone                | 390        | 844         | true
  tablet               | 820        | 1180        | true
  sideways_phone       | 844        | 390         | true
  small_sideways_phone | 667        | 375         | true
}

pub fn open_on(device: Device, tank: Tank, layout: Layout, past: List<Layout> = []) -> BrowserTab {
  tab = open_blank_tab()
  if device.has_touch { tab.add_touch_screen() }
  tab.resize(device.width, device.height)
  load(tab, tank, layout, past)
  tab
}
