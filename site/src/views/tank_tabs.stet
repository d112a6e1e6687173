// The row of tanks to choose from, each with the stars that it has earned.
import widgets/tabs
import ../rules/tanks { Tank }
import ../state/keeper

pub view TankTabs() {
  <tabs.Tabs
    id="tanks"
    aria-label="Tanks"
    items={Tank.all}
    selected={keeper.tank}
    on.select={keeper.visit(value)}
  >
    view label(tank) {
      earned = tank.stars(keeper.most_young(tank))
      {tank.title}
      if earned > 0 {
        <span class="earned" role="img" aria-label={earned.with_noun("star", "stars")}>
          {"★".repeat(earned)}
        </span>
      }
    }
  </tabs.Tabs>
}
