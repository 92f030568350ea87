// The lander that's being worked on. It's saved in the browser at each change, and has an Undo.
import storage
import extra/undo
import widgets/toasts
import ./refusals
import ./rules/budget { budget_of }
import ./rules/lander { Lander, Refusal }
import ./rules/manifest { route_of }
import ./rules/parts { totals }
import ./rules/releases { releases_of }
import ./rules/timeline { timeline_of }
import ./rules/tanks { Tank }
import ./samples
import ./unreadable { unreadable_saves }

const lander_key = "lander"

var history = undo.History<Lander>.new(max_steps: 200)

// Undo mustn't erase what was done in another tab.
live saved =
  storage.slot(lander_key, samples.cargo, area: :unsent, on.outside_change: @history.clear())

pub live unreadable = unreadable_saves(@saved, lander_key)

pub live current: Lander = @saved.value
pub live dry_totals = totals(@current.parts, @current.terms.allowances)

// When a thing may leave, and what each tank is called. Namesakes are numbered in both.
pub live releases = releases_of(@current.phases)
pub live tank_labels = tanks.tank_labels(@current.tanks)
pub live has_several_tanks = @current.tanks.size > 1

pub live route = route_of(@current)
pub live budget = budget_of(@route, @current.terms)
pub live timeline = @budget.loaded.map(loaded => timeline_of(@current, loaded.flight))

pub live can_undo = @history.can_undo()
pub live can_redo = @history.can_redo()

// Makes a change as one step. If any of it is refused, this says why, changes nothing and returns
// false.
pub fn change(make_change: fn(edit Lander) fails Refusal) -> ignorable Bool {
  @saved.read_again()
  var next = copy @current
  make_change(edit next) catch refusal {
    toasts.show(refusals.explain(refusal, @current), kind: :error)
    return false
  }

  if next != @current {
    @unreadable.before_saving()
    @history.record(@current)
    @saved.set(next)
  }

  true
}

// Changes one tank as it is now, which may not be as it was drawn.
pub fn change_tank(id: Int, make_change: fn(edit Tank)) {
  change(lander => {
    var tank = lander.tanks.first_where(each => each.id == id) else fail Refusal.no_such_tank
    make_change(edit tank)
    lander.replace_tanks([tank])
  })
}

pub fn step_back() {
  var shown = copy @current
  if @history.undo(edit shown) { @saved.set(shown) }
}

pub fn step_forward() {
  var shown = copy @current
  if @history.redo(edit shown) { @saved.set(shown) }
}
