// The date, and the buttons that let time pass.
import icons { Icon }
import ../rules/season { season_days }
import ../state/keeper
import ../state/outlook
import ../state/playback

pub view Controls() {
  live is_watching = playback.entry is not none
  live is_over = keeper.season.is_over()
  live day = playback.entry?.number else outlook.forecast?.number else outlook.today

  <div class="controls">
    <div class="date">
      if @day > season_days {
        <h2>"The season is over"</h2>
      } else {
        if outlook.is_preview {
          <h2>"Preview of day {@day}"</h2>
        } else {
          <h2>"Day {@day} " <small>"of {season_days}"</small></h2>
        }
        <p>{describe_tide(keeper.tank.tide(@day))}</p>
      }
    </div>
    <div class="options">
      <label>
        <input
          type="checkbox"
          checked={playback.keeps_going}
          on.change={playback.set_keeps_going(checked)}
        />
        "Keep going"
      </label>
      <label>
        <input type="checkbox" checked={playback.is_fast} on.change={playback.set_fast(checked)}/>
        "Fast"
      </label>
    </div>
    <div class="buttons">
      <button
        class="primary watch"
        disabled={@is_over and not @is_watching}
        on.click={playback.toggle()}
      >
        <Icon name={if @is_watching { icons.square } else { icons.play }}/>
        if @is_watching { "Stop watching" } else { "Watch the dawn" }
      </button>
      <button disabled={@is_over} on.click={keeper.pass_days(1)}>"Skip a day"</button>
      <button disabled={@is_over} on.click={keeper.pass_days(7)}>"Skip a week"</button>
      <button
        disabled={@is_over or outlook.trouble?.day == outlook.today}
        on.click={keeper.skip_to_trouble()}
      >
        "Skip to trouble"
      </button>
      <button
        class="ghost icon"
        aria-label="Start the season again"
        data-tip="Start the season again"
        disabled={keeper.season.entries.is_empty()}
        on.click={keeper.start_again()}
      >
        <Icon name={icons.rotate_ccw}/>
      </button>
    </div>
  </div>
}

fn describe_tide(tide: Int) -> Text {
  if tide == 0 { return "No tide" }
  "Tide: {(F64(tide.abs()) / 10.0).to_fixed(1)} cm to the {if tide > 0 { "right" } else { "left" }}"
}
