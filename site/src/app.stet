// The Seahorses' Morning Dance. This file lays out the page.
import icons { Icon }
import widgets/tabs
import widgets/toasts
import widgets/tooltips
import ./state/commands
import ./state/keeper
import ./state/playback
import ./state/second_press
import ./views/aquarium { Aquarium }
import ./views/calendar { Calendar }
import ./views/controls { Controls }
import ./views/couple_card { CoupleCards }
import ./views/ending { Ending }
import ./views/goal { Goal }
import ./views/help { Help }
import ./views/performance { Caption }
import ./views/tank_tabs { TankTabs }
import ./views/toolbar { Toolbar }

view Page() {
  var shows_help = false

  <div class="page dark" on.mount={second_press.listen()} on.keydown={commands.press(event)}>
    <header>
      <hgroup>
        <h1>"The Seahorses’ " <em>"Morning Dance"</em></h1>
        <p>"Help them meet each dawn, so her eggs are ripe when his pouch comes free."</p>
      </hgroup>
      <TankTabs/>
      <button class="ghost small" aria-label="How it works" on.click={@shows_help = true}>
        <Icon name={icons.info}/>
        <span class="wide-only">"How it works"</span>
      </button>
    </header>
    <main>
      <tabs.Panel id="tanks" class="room">
        <section class="stage" aria-label="Tank">
          <Toolbar/>
          <Aquarium/>
          if keeper.season.is_over() and not playback.is_watching { <Ending/> } else { <Caption/> }
          <Controls/>
        </section>
        <div class="sidebar">
          <Goal/>
          <CoupleCards/>
        </div>
        <Calendar/>
      </tabs.Panel>
    </main>
    if @shows_help { <Help on.close={@shows_help = false}/> }
    <toasts.ToastList/>
    <tooltips.Tooltips/>
  </div>
}
