// How a couple stands, and what the next day holds for them.
import ../drawing/routes
import ../rules/breeding { hours_a_day }
import ../rules/couple { Couple }
import ../rules/dance { Figure }
import ../rules/seahorse { Seahorse }
import ../state/playback
import ../state/viewing
import ../story
import ./lines { Lines }

// The couple that's followed is shown in full. Any others get a line each, and can be chosen.
pub view CoupleCards() {
  for position, couple in viewing.couples key couple.her.name {
    is_followed = position == viewing.followed
    <section class="couple" class.followed={is_followed} aria-label={story.names(couple)}>
      <h3>
        <button class="plain" aria-expanded={is_followed} on.click={viewing.follow(position)}>
          <Name of={couple.her}/>
          " & "
          <Name of={couple.him}/>
        </button>
      </h3>
      if is_followed {
        <Clocks couple={couple}/>
        <Figures familiarity={couple.familiarity}/>
      }
      if viewing.entry is some(entry) and entry.days.get(position) is some(day) {
        <div class="forecast">
          if is_followed {
            <h4>
              if playback.is_watching { "Day" } else { "Forecast for day" } " {entry.number}"
            </h4>
            <Lines lines={story.tell(day)}/>
            <p class="reaches">{story.reaches(day)}</p>
          } else {
            <Lines lines={[story.meeting(day)] + story.evening(day)}/>
          }
        </div>
        if is_followed and not playback.is_watching { <routes.Legend/> }
      }
    </section>
  }
}

pub view Name(of: Seahorse) {
  <span class="name" style.--hue={of.hue}>{of.name}</span>
}

view Clocks(couple: Couple) {
  live cycle = couple.cycle
  live eggs = if @cycle.is_ripe() { "Her eggs are ripe" } else { "Her eggs ripen in" }
  live pouch = match @cycle.pouch {
    some(brood) => "His {brood.living} young are due in"
    none => "His pouch is empty"
  }

  <div class="clocks">
    <Clock label={@eggs} hours={max(@cycle.ripe_in, 0)} hue={couple.her.hue}/>
    <Clock label={@pouch} hours={@cycle.free_in()} hue={couple.him.hue}/>
    <p class="timing">{story.timing(@cycle)}</p>
  </div>
}

// Both bars have this many hours for their full width, so they end together when in step.
const longest_wait = 240

view Clock(label: Str, hours: Int, hue: Int) {
  <div class="clock" style.--hue={hue}>
    <p>
      {label}
      if hours > 0 { <b>" {hours / hours_a_day} d {hours % hours_a_day} h"</b> }
    </p>
    <div class="track"><div style.width="{min(100 * hours / longest_wait, 100)}%"></div></div>
  </div>
}

view Figures(familiarity: Size) {
  <ol class="figures" aria-label="Figures of their dance">
    for figure in Figure.all {
      to_go = figure.needs - familiarity
      wait = if to_go > 0 {
        " They'll know it after {to_go.with_noun("more dance", "more dances")}."
      } else {
        ""
      }
      <li class.known={to_go <= 0} tabindex="0" data-tip="{figure.description}{wait}">
        {figure.title}
        if to_go > 0 { <span class="sr-only">", not yet learned"</span> }
      </li>
    }
  </ol>
}
