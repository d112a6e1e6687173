// The Seahorses' Morning Dance. This file lays out the page.
import widgets/tabs
import widgets/toasts
import widgets/tooltips
import ./views/aquarium { Aquarium }
import ./views/calendar { Calendar }
import ./views/controls { Controls }
import ./views/couple_card { CoupleCards }
import ./views/goal { Goal }
import ./views/performance { Caption }
import ./views/tank_tabs { TankTabs }
import ./views/toolbar { Toolbar }

view Page() {
  <div class="page dark">
    <header>
      <hgroup>
        <h1>"The Seahorses’ " <em>"Morning Dance"</em></h1>
        <p>"Help them meet each dawn, so her eggs are ripe when his pouch comes free."</p>
      </hgroup>
      <TankTabs/>
    </header>
    <main>
      <tabs.Panel id="tanks" class="room">
        <section class="stage" aria-label="Tank">
          <Toolbar/>
          <Aquarium/>
          <Caption/>
          <Controls/>
        </section>
        <div class="sidebar">
          <Goal/>
          <CoupleCards/>
        </div>
        <Calendar/>
      </tabs.Panel>
    </main>
    <toasts.ToastList/>
    <tooltips.Tooltips/>
  </div>
}
