// The keeper's tools: what to place, what to do with the selected piece, and undo.
import icons { Icon }
import ../rules/layout { Kind }
import ../state/arranging
import ../state/keeper
import ../state/selection

pub view Toolbar() {
  <div class="toolbar">
    <div class="group" role="group" aria-label="What to place">
      for kind in Kind.all { <Tool kind={kind}/> }
    </div>
    <div class="group">
      if selection.piece is some(piece) {
        if piece.kind == :current {
          <button class="ghost small" on.click={arranging.turn_around()}>
            <Icon name={icons.arrow_left_right}/>
            "Turn around"
          </button>
        }
        <button class="ghost small" on.click={arranging.remove()}>
          <Icon name={icons.x}/>
          "Remove"
        </button>
      }
      <button
        class="ghost small icon"
        aria-label="Undo"
        data-tip="Undo"
        disabled={not keeper.can_undo}
        on.click={keeper.undo_step()}
      >
        <Icon name={icons.undo_2}/>
      </button>
      <button
        class="ghost small icon"
        aria-label="Redo"
        data-tip="Redo"
        disabled={not keeper.can_redo}
        on.click={keeper.redo_step()}
      >
        <Icon name={icons.redo_2}/>
      </button>
    </div>
  </div>
}

table purpose(kind: Kind) -> Str {
  :grass   => "A perch to rest on between swims"
  :current => "Lengthens a swim that goes with it, and shortens one against it"
  :feeder  => "Feeds whoever can reach a perch inside its circle"
}

view Tool(kind: Kind) {
  live count = arranging.left_over(kind)

  <button
    id="tool-{kind.name}"
    class="ghost small tool"
    aria-label="{kind.title}, {@count} left"
    aria-pressed={arranging.tool == kind}
    data-tip={purpose(kind)}
    on.click={arranging.choose_tool(kind)}
  >
    match kind {
      :grass => <Icon name={icons.sprout}/>
      :current => <Icon name={icons.wind}/>
      :feeder => <Icon name={icons.shrimp}/>
    }
    {kind.title}
    <span class="count">"{@count}"</span>
  </button>
}
