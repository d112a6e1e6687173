// How to play. Its figures come from the rules, so that they can't fall out of date.
import widgets/dialog
import widgets/shortcuts
import ../rules/couple { heavy_hours, near_miss_range, swims_at_dawn }
import ../rules/layout { current_flow }
import ../rules/seahorse { heavy_penalty, reach_per_energy, swims_at_dusk, swims_at_noon }
import ../state/commands

pub view Help(on.close) {
  <dialog.Dialog class="help" aria-label="How it works" on.close={on.close()}>
    <header>
      <h2>"How it works"</h2>
      <button class="small" autofocus on.click={on.close()}>"Close"</button>
    </header>
    <div class="topics">
      <section>
        <h3>"Arranging"</h3>
        <p>
          "Choose grass, a current or a feeder, and press the water to place it. Drag a piece to "
          "move it, between any two days. The forecast in the tank is exact. To arrange the tank "
          "as it was on a played day, pick that day in the calendar and press Use this layout. No "
          "day passes, and Undo takes it back. It's refused if a sleeper would lose its grass."
        </p>
        <h3>"Swimming"</h3>
        <p>
          "A seahorse goes from perch to perch, always taking the one within reach that's nearest "
          "its goal. It has {swims_at_dawn} swims to find its partner, {swims_at_noon} to find "
          "food, and {swims_at_dusk} to get home. Moving water carries it sideways, and one of "
          "your currents is worth {F64(current_flow) / 10.0} cm. Ending the dawn within "
          "{near_miss_range / 10} cm of a partner is a near miss."
        </p>
        <h3>"Strength"</h3>
        <p>
          "A day with a meal and a night at home adds {reach_per_energy / 10} cm of reach, up to a "
          "limit, and makes her clutches larger. Any other day does the opposite, and costs him a "
          "tenth of his brood. In his last {heavy_hours / 24} days he loses {heavy_penalty / 10} cm."
        </p>
      </section>
      <section>
        <h3>"Keeping in step"</h3>
        <p>
          "Left alone, her eggs and his pouch are ready on different days. Each minute of dancing "
          "lets each move an hour toward the other, and the more they've danced, the longer they "
          "dance. Eggs pass only at a dance, and only to an empty pouch. Ripe eggs last two dawns."
        </p>
        <h3>"Looking ahead"</h3>
        <p>
          "The outlook is how the season would go if you left the tank as it is. Trouble is a "
          "missed dance, eggs let go, or a seahorse who's hungry or stranded. Pick a later day in "
          "the calendar to preview it. Moving a piece then still changes today's tank."
        </p>
        <h3>"Keys"</h3>
        <p>"With the focus on the tank, Enter places a piece, and then the arrows move it."</p>
        <shortcuts.Sheet commands={commands.all}/>
      </section>
    </div>
  </dialog.Dialog>
}
