// Drops the second half of a double-click or a double tap, if the first half made its button go,
// move or stand for something else. Stet does so by itself only when another control has taken the
// button's place. This hears every press before the page does, so no button needs to ask for it.
import browser

const wait_time = 500ms

// A press within this many pixels of another is on the same spot. A finger isn't exact.
const spot_radius = 24.0

data Click { event: MouseEvent, button: Element, meaning: (Text?, Text?) }

// The click on a button that was the latest press, for as long as a second one may follow it.
var first: Click? = none

// Whether the rest of the press that's under way is to be dropped too.
var is_dropping = false

pub fn listen() {
  window.on_pointerdown(event => begin_press(event), capture: true)
  window.on_mousedown(event => if @is_dropping { drop(event) }, capture: true)
  window.on_click(event => end_press(event), capture: true)
}

fn begin_press(event: MouseEvent) {
  @is_dropping = @first is some(click) and click.is_spoiled_for(event)
  if @is_dropping { drop(event) } else { @first = none }
}

fn end_press(event: MouseEvent) {
  // This is a key's click.
  if event.detail == 0 { return }
  if replace(edit @is_dropping, false) { return drop(event) }
  button = event.target_element?.closest("button") else return
  remember(Click { event, button, meaning: meaning_of(button) })
}

action remember(click: Click) {
  restart if running

  @first = click
  await sleep(wait_time)
  @first = none
}

fn drop(event: Event) {
  event.prevent_default()
  event.stop_immediate_propagation()
}

// What a button says, and the day that it acts on, which an element round it gives as `data-day`.
fn meaning_of(button: Element) -> (Text?, Text?) {
  (button.text_content, button.closest("[data-day]")?.get_attribute("data-day"))
}

// The next press is on the same spot, and the button that was clicked is no longer there as it was.
fn Click.is_spoiled_for(self, next: MouseEvent) -> Bool {
  if @is_same_button(next.target_element) { return false }
  (x, y) = (@event.client_x, @event.client_y)
  (next.client_x - x).hypot(next.client_y - y) <= spot_radius
    and not @is_same_button(document.element_from_point(x, y))
}

fn Click.is_same_button(self, element: Element?) -> Bool {
  @button.contains(element) and meaning_of(@button) == @meaning
}
