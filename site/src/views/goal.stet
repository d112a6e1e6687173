// What this tank asks of the keeper, how many young have been born in it, and how it would end.
import ../rules/tanks { briefing, goals }
import ../state/keeper
import ../state/outlook
import ../story

pub view Goal() {
  live young = keeper.season.young_born()
  live steps = goals(keeper.tank)
  live top = @steps.max() else 1

  <section class="goal" aria-label="Goal">
    <p class="briefing">{briefing(keeper.tank)}</p>
    <div class="score">
      <p class="young"><b>"{@young}"</b>" young"</p>
      <div class="track">
        <div class="filled" style.width="{min(100 * @young / @top, 100)}%"></div>
        for step in @steps {
          <span class="step" class.reached={@young >= step} style.left="{100 * step / @top}%">
            "{step}"
          </span>
        }
      </div>
    </div>
    if not keeper.season.is_over() { <Outlook/> }
  </section>
}

view Outlook() {
  live young = outlook.season.young_born()
  live stars = keeper.tank.stars(@young)

  <div class="outlook">
    <p class="prospect">
      "Outlook: " <b>"{@young} young"</b> " and "
      <b>
        if @stars == 0 { "no stars" } else { {@stars.with_noun("star", "stars")} }
      </b>
    </p>
    if outlook.trouble is some(trouble) {
      <p class="trouble">"First trouble: {story.whose_and_when(trouble, keeper.season)}"</p>
    } else {
      <p class="trouble clear">"No trouble ahead"</p>
    }
  </div>
}
