// The summing-up that's shown over the tank at the end of a season.
import ../rules/season { season_days }
import ../rules/tanks { Tank, goals }
import ../state/keeper

table verdict(stars: Int) -> Str {
  0    => "A quiet season"
  1    => "A promising season"
  2    => "A happy season"
  else => "Perfectly in step"
}

fn losses(young: Int, clutches: Int) -> Text {
  lost = young.with_noun("young was", "young were")
  "{lost} lost from pouches, and {clutches.with_noun("clutch was", "clutches were")} let go."
}

pub view Ending() {
  live young = keeper.season.young_born()
  live stars = keeper.tank.stars(@young)
  live chances = season_days * keeper.season.couples.size

  <section class="ending" aria-label="The season's result">
    <p class="stars" role="img" aria-label="{@stars} of 3 stars">
      for star in 0..3 { <span class.won={star < @stars}>"★"</span> }
    </p>
    <h2>{verdict(@stars)}</h2>
    <p class="summary">
      "{@young} young were born, after {keeper.season.dances()} of {@chances} possible dances."
      if goals(keeper.tank).get(@stars) is some(goal) { " The next star takes {goal}." }
    </p>
    <p class="losses">{losses(keeper.season.young_lost(), keeper.season.clutches_let_go())}</p>
    <div class="row">
      <button on.click={keeper.start_again()}>"Try again"</button>
      if Tank.all.get(Int(keeper.tank) + 1) is some(next) {
        <button class.primary={@stars > 0} on.click={keeper.visit(next)}>
          "On to {next.title}"
        </button>
      }
    </div>
  </section>
}
