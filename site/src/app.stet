// The Seahorses' Morning Dance. This file lays out the page.
import widgets/toasts
import widgets/tooltips
import ./views/aquarium { Aquarium }
import ./views/toolbar { Toolbar }

view Page() {
  <div class="page dark">
    <header>
      <hgroup>
        <h1>"The Seahorses’ " <em>"Morning Dance"</em></h1>
        <p>"Help them meet each dawn, so her eggs are ripe when his pouch comes free."</p>
      </hgroup>
    </header>
    <main>
      <section class="stage" aria-label="Tank">
        <Toolbar/>
        <Aquarium/>
      </section>
    </main>
    <toasts.ToastList/>
    <tooltips.Tooltips/>
  </div>
}
