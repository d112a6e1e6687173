// What this tank asks of the keeper, and how many young have been born in it.
import ../rules/tanks { briefing, goals }
import ../state/keeper

pub view Goal() {
  live young = keeper.season.young_born()
  live steps = goals(keeper.tank)
  live top = @steps.max() else 1

  <section class="goal" aria-label="Goal">
    <p class="briefing">{briefing(keeper.tank)}</p>
    <div class="score">
      <p class="young"><b>"{@young}"</b>" young"</p>
      <div class="track">
        <div class="filled" style.width="{min(100 * @young / @top, 100)}%"></div>
        for step in @steps {
          <span class="step" class.reached={@young >= step} style.left="{100 * step / @top}%">
            "{step}"
          </span>
        }
      </div>
    </div>
  </section>
}
