// Steps that the page's tests share.
import json
import test_tabs { BrowserTab, css, open_blank_tab }
import ./rules/layout { Layout }
import ./rules/plan { Plan }
import ./rules/tanks { Tank }

// Moves the pointer to a place in the tank, given in the tank's own millimeters.
pub fn point(tab: BrowserTab, x: Int, y: Int) { tab.point_at(css("#tank"), F64(x), F64(y)) }

pub fn press_at(tab: BrowserTab, x: Int, y: Int) {
  point(tab, x, y)
  tab.pointer_down()
  tab.pointer_up()
}

// Where each piece is, as a screen reader hears it.
pub fn pieces(tab: BrowserTab) -> List<Text> {
  List.filled_by(tab.count(css(".handle")), i => {
    tab.name_of(css(".handle:nth-child({i + 1} of .handle)"))
  })
}

// Opens the page in a tank that's been arranged already, after the days in `past`.
pub fn open_tank(tank: Tank, layout: Layout, past: List<Layout> = []) -> BrowserTab {
  tab = open_blank_tab()
  saved =
    json.fill(`{"tank": ?, "progress": [[?, {"plan": ?}]]}`, tank, tank, Plan { past, layout })
  tab.store(:local, "seahorses", saved)
  tab.visit("/")
  tab
}

// What's said beside the goal: how the season would end, and its first trouble.
pub fn outlook_of(tab: BrowserTab) -> List<Text> { tab.texts(css(".prospect, .trouble")) }

// Moves the piece with this id by a centimeter.
pub fn nudge(tab: BrowserTab, id: Int, arrow: Str) { tab.press_in(css("#piece-{id}"), arrow) }

// Where each seahorse is drawn. Its transform begins "translate(X Y)".
pub fn places(tab: BrowserTab) -> List<Text> {
  List.filled_by(tab.count(css(".creature")), i => {
    transform = tab.attribute(css(".creature:nth-child({i + 1} of .creature)"), "transform") else ""
    transform.cut(')').0.replace("translate(", "")
  })
}
