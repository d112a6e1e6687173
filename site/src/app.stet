import ./drawing/creature { Creature, Pose }
import ./drawing/scenery
import ./drawing/vector { Vector }
import ./rules/point { tank_height, tank_width }
import ./rules/tanks { Tank }

view Page() {
  <main class="dark">
    <h1>"The Seahorses’ Morning Dance"</h1>
    <svg viewBox="0 0 {tank_width} {tank_height}" role="img" aria-label="The tank">
      <scenery.Paints/>
      <scenery.Backdrop sunrise={0.8}/>
      for i, couple in Tank.first_light.couples() key i {
        for j, one in [couple.her, couple.him] key j {
          <scenery.Home at={one.home} name={one.name} hue={one.hue}/>
          <Creature
            hue={one.hue}
            is_male={j == 1}
            fullness={0.7}
            pose={Pose { at: Vector.of(one.perch), facing: if j == 0 { 1.0 } else { -1.0 } }}
          />
        }
      }
    </svg>
  </main>
}
