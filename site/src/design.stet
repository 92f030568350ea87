// The lander that's being worked on. It's saved in the browser at each change, and has an Undo.
import storage
import extra/undo
import widgets/toasts
import ./rules/budget { budget_of }
import ./rules/lander { Lander, Refusal, most_parts, most_phases, most_tanks }
import ./rules/manifest { route_of }
import ./rules/parts { totals }
import ./rules/releases { names_leaving, release_after, releases_of }
import ./rules/timeline { timeline_of }
import ./rules/tanks { Tank, tank_labels }
import ./samples
import ./wording { up_to_three }

const lander_key = "lander"

// A slot copies text that it can't read to this key, before it saves over it. If the key is taken,
// it adds ".2", ".3" and so on.
const set_aside_key = "lander.unread"

var history = undo.History<Lander>.new(max_steps: 200)

// Undo mustn't erase what was done in another tab.
live saved =
  storage.slot(lander_key, samples.cargo, area: :unsent, on.outside_change: @history.clear())

live set_aside =
  storage.slot(set_aside_key, "", from_text: read_as_is, to_text: write_as_is, area: :unsent)

fn read_as_is(text: Str) -> Text? { text }
fn write_as_is(text: Text) -> Text { text }

pub live current: Lander = @saved.value
pub live has_unreadable = @saved.is_unreadable or @set_aside.found is not none
pub live dry = totals(@current.parts, @current.terms.allowances)
pub live choices = releases_of(@current.phases)
pub live tank_choices = tank_labels(@current.tanks)
pub live has_several_tanks = @current.tanks.size > 1
pub live route = route_of(@current)
pub live figures = budget_of(@route, @current.terms)
pub live states = @figures.loaded.map(loaded => timeline_of(@current, loaded.flight))

pub live can_undo = @history.can_undo()
pub live can_redo = @history.can_redo()

// Makes a change as one step. If any of it is refused, this says why, changes nothing and returns
// false.
pub fn change(make_change: fn(edit Lander) fails Refusal) -> ignorable Bool {
  @saved.read_again()
  var next = copy @current
  make_change(edit next) catch refusal {
    toasts.show(explain(refusal, @current), kind: :error)
    return false
  }

  if next != @current {
    // The text that's about to be set aside takes the place of any earlier one.
    if @saved.is_unreadable { discard_set_aside() }
    @history.record(@current)
    @saved.set(next)
  }

  true
}

// Changes one tank as it is now, which may not be as it was drawn.
pub fn change_tank(id: Int, make_change: fn(edit Tank)) {
  change(lander => {
    var tank = lander.tanks.first_where(each => each.id == id) else fail Refusal.no_such_tank
    make_change(edit tank)
    lander.replace_tanks([tank])
  })
}

pub fn step_back() {
  var shown = copy @current
  if @history.undo(edit shown) { @saved.set(shown) }
}

pub fn step_forward() {
  var shown = copy @current
  if @history.redo(edit shown) { @saved.set(shown) }
}

// The earliest comes first.
fn set_aside_keys() -> List<Text> {
  keys = Storage.keys(:unsent).filter(key => key.starts_with(set_aside_key))
  keys.sorted_by(key => (key.size, key[..]))
}

fn discard_set_aside() {
  for key in set_aside_keys() { _ = Storage.set(:unsent, key, none) }
}

// The latest save that can't be read, or "" if there's nothing of the kind.
pub fn unreadable_text() -> Text {
  key: Text = if @saved.is_unreadable { lander_key } else { set_aside_keys().last() else return "" }
  Storage.get(:unsent, key) else ""
}

pub fn discard_unreadable() {
  if @saved.is_unreadable { _ = Storage.set(:unsent, lander_key, none) }
  discard_set_aside()
}

fn explain(refusal: Refusal, lander: Lander) -> Text {
  match refusal {
    :no_such_phase => "That phase has been renamed or removed."
    :no_such_tank => "That tank has been renamed or removed."
    :needs_a_tank => "Every phase has to name a tank, even one with no Δv."
    :phase_has_releases(phase_id) => explain_releases(lander, phase_id)
    :tank_has_left(phase_id, tank_id) =>
      "{phase_label(lander, phase_id)} would draw on {tank_label(lander, tank_id)} after that tank "
        + "has left. Only a phase with no Δv may do that."
    :tank_is_in_use(tank_id) => explain_draws(lander, tank_id)
    :only_tank =>
      "{tank_label(lander, lander.tanks[0].id)} can't be removed, since it's the only tank."
    :too_many_parts => "A lander can have up to {most_parts.with_commas()} parts."
    :too_many_phases => "A mission can have up to {most_phases} phases."
    :too_many_tanks => "A lander can have up to {most_tanks} tanks."
    :allowances_out_of_order => "A less mature part has to get a larger allowance."
  }
}

fn phase_label(lander: Lander, phase_id: Int) -> Text {
  release_after(releases_of(lander.phases), phase_id).label
}

fn tank_label(lander: Lander, tank_id: Int) -> Text {
  tank_labels(lander.tanks)[lander.tank_place(tank_id)]
}

fn explain_draws(lander: Lander, tank_id: Int) -> Text {
  drawing = lander.phases.filter(phase => phase.tank_id == tank_id)
  names = drawing.map(phase => phase_label(lander, phase.id))
  (draw, them) = if names.size == 1 { ("draws", "that phase") } else { ("draw", "them") }
  "{tank_label(lander, tank_id)} can't be removed while {up_to_three(names)} {draw} on it. "
    + "Give {them} another tank first."
}

fn explain_releases(lander: Lander, phase_id: Int) -> Text {
  phase = phase_label(lander, phase_id)
  names = names_leaving(lander, phase_id)
  (leave, them) = if names.size == 1 { ("leaves", "it") } else { ("leave", "them") }
  "{phase} can't be removed while {up_to_three(names)} {leave} after it. "
    + "Give {them} another phase, or let {them} stay aboard, first."
}
