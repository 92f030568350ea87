// The lander that's being worked on. It's saved in the browser at each change, and has an Undo.
import storage
import extra/undo
import widgets/toasts
import ./rules/budget { budget_of }
import ./rules/lander { Lander, Refusal, most_parts, most_phases }
import ./rules/manifest { route_of }
import ./rules/parts { totals }
import ./rules/releases { releases_of }
import ./rules/timeline { timeline_of }
import ./samples

var history = undo.History<Lander>.new(max_steps: 200)

// Undo mustn't erase what was done in another tab.
live saved =
  storage.slot("lander", samples.cargo, area: :unsent, on.outside_change: @history.clear())

pub live current: Lander = @saved.value
pub live is_unreadable = @saved.is_unreadable
pub live dry = totals(@current.parts, @current.terms.allowances)
pub live choices = releases_of(@current.phases)
pub live route = route_of(@current)
pub live figures = budget_of(@route, @current.terms)
pub live states = @figures.loaded.map(loaded => timeline_of(@current, loaded.flight))

pub live can_undo = @history.can_undo()
pub live can_redo = @history.can_redo()

// Makes a change as one step. If any of it is refused, this says why, changes nothing and returns
// false.
pub fn change(make_change: fn(edit Lander) fails Refusal) -> ignorable Bool {
  @saved.read_again()
  var next = copy @current
  make_change(edit next) catch refusal {
    toasts.show(explain(refusal), kind: :error)
    return false
  }

  if next != @current {
    @history.record(@current)
    @saved.set(next)
  }

  true
}

pub fn step_back() {
  var shown = copy @current
  if @history.undo(edit shown) { @saved.set(shown) }
}

pub fn step_forward() {
  var shown = copy @current
  if @history.redo(edit shown) { @saved.set(shown) }
}

fn explain(refusal: Refusal) -> Text {
  match refusal {
    :no_such_phase => "That phase has been renamed or removed."
    :too_many_parts => "A lander can have up to {most_parts.with_commas()} parts."
    :too_many_phases => "A mission can have up to {most_phases} phases."
    :allowances_out_of_order => "A less mature part has to get a larger allowance."
  }
}
