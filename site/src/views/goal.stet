// What this tank asks of the keeper, how many young have been born in it, and how it would end.
import ../rules/tanks { briefing, goals }
import ../rules/trouble { Trouble }
import ../state/keeper
import ../state/outlook
import ../state/viewing
import ../story
import ./calendar { scroll_to_day }

pub view Goal() {
  live young = keeper.season.young_born()
  live steps = goals(keeper.tank)
  live top = @steps.max() else 1

  <section class="goal" aria-label="Goal">
    <p class="briefing">{briefing(keeper.tank)}</p>
    <div class="score">
      <p class="young"><b>"{@young}"</b>" young"</p>
      <div class="track">
        <div class="filled" style.width="{min(100 * @young / @top, 100)}%"></div>
        for step in @steps {
          <span class="step" class.reached={@young >= step} style.left="{100 * step / @top}%">
            "{step}"
          </span>
        }
      </div>
    </div>
    if not keeper.season.is_over() { <Outlook/> }
  </section>
}

view Outlook() {
  live young = outlook.season.young_born()
  live stars = keeper.tank.stars(@young)

  <div class="outlook">
    <p class="prospect">
      "Outlook: " <b>"{@young} young"</b> " and "
      <b>
        if @stars == 0 { "no stars" } else { {@stars.with_noun("star", "stars")} }
      </b>
    </p>
    if outlook.trouble is some(trouble) {
      <button class="link trouble" on.click={look_at(trouble)}>
        "First trouble: {story.whose_and_when(trouble, keeper.season)}"
      </button>
    } else {
      <p class="trouble clear">"No trouble ahead"</p>
    }
  </div>
}

fn look_at(trouble: Trouble) {
  viewing.pick(trouble.day)
  viewing.follow(trouble.position)
  scroll_to_day(trouble.day)
  Window.scroll_into_view("tank")
}
