// The date, and the buttons that let time pass.
import icons { Icon }
import ../rules/season { season_days }
import ../state/keeper

pub view Controls() {
  live next_day = keeper.season.entries.size + 1

  <div class="controls">
    <div class="date">
      if keeper.season.is_over() {
        <h2>"The season is over"</h2>
      } else {
        <h2>"Day {@next_day} " <small>"of {season_days}"</small></h2>
        <p>{describe_tide(keeper.tank.tide(@next_day))}</p>
      }
    </div>
    <button disabled={keeper.season.is_over()} on.click={keeper.pass_days(1)}>"Skip a day"</button>
    <button disabled={keeper.season.is_over()} on.click={keeper.pass_days(7)}>"Skip a week"</button>
    <button
      class="ghost icon"
      aria-label="Start the season again"
      data-tip="Start the season again"
      disabled={@next_day == 1}
      on.click={keeper.start_again()}
    >
      <Icon name={icons.rotate_ccw}/>
    </button>
  </div>
}

fn describe_tide(tide: Int) -> Text {
  if tide == 0 { return "No tide" }
  "Tide: {(F64(tide.abs()) / 10.0).to_fixed(1)} cm to the {if tide > 0 { "right" } else { "left" }}"
}
