// The date, and the buttons that let time pass.
import icons { Icon }
import ../rules/season { season_days }
import ../state/keeper
import ../state/outlook
import ../state/playback
import ../state/viewing

pub view Controls() {
  live is_over = keeper.season.is_over()

  <div class="controls">
    <div class="date">
      if viewing.tank_day > season_days {
        <h2>"The season is over"</h2>
      } else {
        if viewing.is_preview {
          <h2>"Preview of day {viewing.tank_day}"</h2>
        } else {
          <h2>"Day {viewing.tank_day} " <small>"of {season_days}"</small></h2>
        }
        <p>{describe_tide(keeper.tank.tide(viewing.tank_day))}</p>
      }
    </div>
    <div class="options">
      <label>
        <input
          type="checkbox"
          checked={playback.keeps_going}
          on.change={playback.set_keeps_going(checked)}
        />
        "Keep going"
      </label>
      <label>
        <input type="checkbox" checked={playback.is_fast} on.change={playback.set_fast(checked)}/>
        "Fast"
      </label>
    </div>
    <div class="buttons">
      <button
        class="primary watch"
        disabled={@is_over and not playback.is_watching}
        on.click={playback.toggle()}
      >
        <Icon name={if playback.is_watching { icons.square } else { icons.play }}/>
        if playback.is_watching { "Stop watching" } else { "Watch the dawn" }
      </button>
      <button disabled={@is_over} on.click={keeper.pass_days(1)}>"Skip a day"</button>
      <button disabled={@is_over} on.click={keeper.pass_days(7)}>"Skip a week"</button>
      <button
        disabled={@is_over or outlook.trouble?.day == outlook.today}
        on.click={keeper.skip_to_trouble()}
      >
        "Skip to trouble"
      </button>
      <button
        class="ghost icon"
        aria-label="Start the season again"
        data-tip="Start the season again"
        disabled={keeper.season.entries.is_empty()}
        on.click={keeper.start_again()}
      >
        <Icon name={icons.rotate_ccw}/>
      </button>
    </div>
  </div>
}

fn describe_tide(tide: Int) -> Text {
  if tide == 0 { return "No tide" }
  "Tide: {(F64(tide.abs()) / 10.0).to_fixed(1)} cm to the {if tide > 0 { "right" } else { "left" }}"
}
