// The keeper's work in each tank, which is saved in the browser, and its undo history.
import json { Json }
import storage
import extra/undo
import widgets/toasts
import ../rules/plan { Plan }
import ../rules/season { Season }
import ../rules/tanks { Tank }
import ../rules/trouble { days_before_trouble }

data Progress is Json { plan: Plan = Plan {}, most_young: Int = 0 }
data Saved is Json { tank: Tank = :first_light, progress: Map<Tank, Progress> = Map() }

fn Saved.plan(self) -> Plan { @progress.get(@tank)?.plan else Plan {} }

var history = undo.History<Plan>.new(max_steps: 200)

// Undo would erase another tab's work, so that work ends the history.
live store = storage.slot("seahorses", Saved {}, on.outside_change: @history.clear())

pub live tank = @store.value.tank
pub live plan = @store.value.plan()
pub live season = Season(@tank, @plan.past)

pub live can_undo = @history.can_undo()
pub live can_redo = @history.can_redo()

pub fn most_young(of: Tank) -> Int { @store.value.progress.get(of)?.most_young else 0 }

pub fn visit(chosen: Tank) {
  if chosen == @tank { return }
  @history.clear()
  @store.change(saved => saved.tank = chosen)
}

// Changes the open tank's plan, as one step that can be undone. Returns whether it did change.
pub fn revise<E>(change: fn(edit Plan) fails E) -> ignorable Bool fails E {
  var next = copy @plan
  change(edit next)
  if next == @plan { return false }
  @history.record(@plan)
  save(next)
}

pub fn pass_days(count: Size) -> ignorable Bool { revise(next => next.pass_days(count)) }
pub fn skip_to_trouble() { pass_days(days_before_trouble(@season, @plan.layout)) }
pub fn rewind(day: Int) { revise(next => next.rewind(day)) }
pub fn start_again() { revise(next => next.start_again()) }

pub fn undo_step() {
  var earlier = copy @plan
  if @history.undo(edit earlier) { save(earlier) }
}

pub fn redo_step() {
  var later = copy @plan
  if @history.redo(edit later) { save(later) }
}

// A tab that has been frozen may have missed another's saves. It then catches up and saves nothing,
// since the keeper chose `next` while looking at a tank that has gone.
fn save(next: Plan) -> ignorable Bool {
  seen = (@tank, @plan)
  young = Season(@tank, next.past).young_born()
  is_saved = @store.change(saved => {
    if (saved.tank, saved.plan()) != seen { return false }
    edit progress = saved.progress.get_or_insert(saved.tank, Progress {})
    progress = Progress { plan: next, most_young: max(progress.most_young, young) }
    true
  })

  if not is_saved {
    toasts.show("Another tab has changed things, so that wasn't done. Here's the latest.")
  }

  is_saved
}
