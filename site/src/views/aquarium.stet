// The tank itself, and the pointer and the keys that arrange it.
import ../drawing/pieces
import ../drawing/routes { Forecast }
import ../drawing/scenery
import ../drawing/tags { Tags }
import ../rules/layout { Layout, Piece }
import ../rules/point { Point, tank_height, tank_width }
import ../rules/tanks { outflows }
import ../show/cast
import ../state/arranging
import ../state/holding { Pointer }
import ../state/keeper
import ../state/keyboard
import ../state/playback
import ../state/selection
import ../state/viewing
import ./performance

pub view Aquarium() {
  live light = performance.light(playback.act)
  live tide = viewing.entry?.habitat.water.tide else 0
  live heads = cast.at_rest(viewing.couples).map(one => one.pose.head())

  // Unless touchend is prevented, the browser follows a tap with a click on whatever it thinks was
  // meant. That may be a neighbor's ring, or a button that has only just appeared.
  <svg
    id="tank"
    class.holding={holding.is_holding}
    class.preview={viewing.is_preview}
    viewBox="0 0 {tank_width} {tank_height}"
    role="group"
    aria-label="The tank. Press Enter to place a piece."
    tabindex="0"
    on.pointerdown={press(event)}
    on.pointermove={holding.follow(pointer_of(event))}
    on.pointerup={arranging.release(event.id)}
    on.pointercancel={selection.let_go()}
    on.touchend={event.prevent_default()}
    on.keydown.enter={if event.target_is_self { keyboard.place_in_open_water() }}
  >
    <scenery.Paints/>
    <performance.Camera>
      <scenery.Backdrop sunrise={@light.0}/>
      if @tide != 0 { <pieces.Tide flow={@tide}/> }
      // A finished season has no day to show, but its tank can still be arranged.
      <Furnishings layout={viewing.entry?.layout else arranging.layout}/>
      <performance.Seahorses/>
    </performance.Camera>
    <rect class="night" width={tank_width} height={tank_height} style.opacity={@light.1}/>
    if not playback.is_watching {
      for piece in arranging.layout.pieces { <Handle piece={piece}/> }
      if viewing.entry is some(entry) {
        for i, day in entry.days key i {
          <Forecast day={day} habitat={entry.habitat} is_followed={i == viewing.followed}/>
        }
        <Tags day={entry.days[viewing.followed]} heads={@heads}/>
      }
    }
  </svg>
}

// During a show, a press only ends the show, since the pieces in sight may be an earlier day's.
fn press(event: PointerEvent) {
  if event.button != 0 { return }

  // A browser also gives the tank a finger that lands just beside it, as the start of a swipe may.
  if not (0.0 <= event.x <= event.width and 0.0 <= event.y <= event.height) { return }
  if playback.is_watching { return playback.stop() }
  arranging.press(pointer_of(event))
}

fn pointer_of(event: PointerEvent) -> Pointer {
  pixel = (event.client_x, event.client_y)
  Pointer { id: event.id, is_finger: event.touch, at: place_of(event), pixel }
}

// An event is in pixels, and the tank may be drawn at any size.
fn place_of(event: PointerEvent) -> Point {
  scale = F64(tank_width) / event.width
  Point {
    x: (event.x * scale).round().to_int_clamped(0, tank_width),
    y: (event.y * scale).round().to_int_clamped(0, tank_height),
  }
}

view Furnishings(layout: Layout) {
  for i, stream in outflows(keeper.tank) key i { <pieces.Flowing stream={stream}/> }
  for piece in layout.of_kind(:current) { <pieces.Flowing stream={piece.stream()}/> }
  for piece in layout.of_kind(:grass) { <pieces.Grass at={piece.at} seed={piece.id}/> }
  for one in keeper.tank.couples().flat_map(couple => [couple.her, couple.him]) key one.name {
    <scenery.Home at={one.home} name={one.name} hue={one.hue}/>
  }
  for piece in layout.of_kind(:feeder) { <pieces.Feeder at={piece.at}/> }
  for piece in layout.of_kind(:current) {
    <pieces.Pump at={piece.at} flows_left={piece.flows_left}/>
  }
}

// The ring by which a piece is dragged, or moved with the arrow keys.
view Handle(piece: Piece) {
  <g
    id="piece-{piece.id}"
    class="handle"
    class.selected={selection.piece?.id == piece.id}
    transform="translate({piece.at.x} {piece.at.y})"
    role="button"
    aria-label={describe(piece)}
    tabindex="0"
    on.focus={selection.select(piece.id)}
    on.keydown={keyboard.steer(piece.id, event)}
  >
    <circle class="ring" r="22"/>
    if piece.kind == :grass { <circle class="bud" r="6"/> }
  </g>
}

fn describe(piece: Piece) -> Text {
  flow = if piece.flows_left { " to the left" } else { " to the right" }
  name = "{piece.kind.title}{if piece.kind == :current { flow } else { "" }}"
  "{name}, {piece.at.x / 10} cm across and {piece.at.y / 10} cm down"
}
