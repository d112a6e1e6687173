// Watching a day. The day has already been lived and saved, so a show can stop at any moment.
import ../rules/plan { Plan }
import ../rules/season { Entry }
import ../rules/tanks { Tank }
import ../show/timeline { Act, Cue }
import ./keeper
import ./selection

const fast_speed = 3.0

// The day that's being watched. A view gets it from viewing.stet, like any other day that it shows.
pub var entry: Entry? = none
pub live is_watching = @entry is not none

pub var is_fast = false

// Whether the next day begins by itself when this one ends.
pub var keeps_going = false

var seconds = 0.0
var is_replay = false

// The tank and the plan that the show belongs to.
var source: (Tank, Plan)? = none

live acts: List<(Act, F64)> = if @entry is some(shown) { timeline.acts(shown) } else { [] }
pub live cue: Cue? = timeline.cue_at(@acts, @seconds)
pub live act: Act? = @cue?.act

pub fn set_fast(is_on: Bool) { @is_fast = is_on }
pub fn set_keeps_going(is_on: Bool) { @keeps_going = is_on }
pub fn stop() { @entry = none }

pub fn toggle() {
  if @is_watching { stop() } else { watch_next_day() }
}

fn watch_next_day() {
  if not keeper.pass_days(1) { return stop() }
  begin(keeper.season.entries.last() else panic("a day has just passed"))
  @is_replay = false
}

pub fn replay(shown: Entry) {
  begin(shown)
  @is_replay = true
  Window.scroll_into_view("tank")
}

fn begin(shown: Entry) {
  selection.let_go()
  @entry = shown
  @seconds = 0.0
  @source = (keeper.tank, keeper.plan)
}

task play {
  run while @is_watching

  var last_frame = await Window.next_frame()
  loop {
    now = await Window.next_frame()

    // A hidden tab gets no frames, so a long gap counts as a short one.
    @seconds += min(now - last_frame, 250.0) / 1000.0 * if @is_fast { fast_speed } else { 1.0 }
    last_frame = now
    if @cue is none {
      if @keeps_going and not @is_replay { watch_next_day() } else { stop() }
    }
  }
}

// Undo, a skipped day or another tab can each leave the show behind.
task follow_plan {
  restart on keeper.tank, keeper.plan

  if @source != (keeper.tank, keeper.plan) { stop() }
}
