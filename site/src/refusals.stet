// What the page says when the lander refuses a change.
import ./rules/departures { departures_after }
import ./rules/lander { Lander, Refusal, most_parts, most_phases, most_tanks }
import ./rules/releases { release_after, releases_of }
import ./rules/tanks { tank_labels }
import ./wording { up_to_three }

pub fn explain(refusal: Refusal, lander: Lander) -> Text {
  match refusal {
    :no_such_phase => "That phase has been renamed or removed."
    :no_such_tank => "That tank has been renamed or removed."
    :needs_a_tank => "Every phase has to name a tank, even one with no Δv."
    :phase_has_releases(phase_id) => explain_releases(lander, phase_id)
    :tank_has_left(phase_id, tank_id) =>
      "{phase_label(lander, phase_id)} would draw on {tank_label(lander, tank_id)} after that tank "
        + "has left. Only a phase with no Δv may do that."
    :tank_is_in_use(tank_id) => explain_draws(lander, tank_id)
    :only_tank =>
      "{tank_label(lander, lander.tanks[0].id)} can't be removed, since it's the only tank."
    :too_many_parts => "A lander can have up to {most_parts.with_commas()} parts."
    :too_many_phases => "A mission can have up to {most_phases} phases."
    :too_many_tanks => "A lander can have up to {most_tanks} tanks."
    :allowances_out_of_order => "A less mature part has to get a larger allowance."
  }
}

fn phase_label(lander: Lander, phase_id: Int) -> Text {
  release_after(releases_of(lander.phases), phase_id).label
}

fn tank_label(lander: Lander, tank_id: Int) -> Text {
  tank_labels(lander.tanks)[lander.tank_place(tank_id)]
}

fn explain_draws(lander: Lander, tank_id: Int) -> Text {
  drawing = lander.phases.filter(phase => phase.tank_id == tank_id)
  names = drawing.map(phase => phase_label(lander, phase.id))
  (draw, them) = if names.size == 1 { ("draws", "that phase") } else { ("draw", "them") }
  "{tank_label(lander, tank_id)} can't be removed while {up_to_three(names)} {draw} on it. "
    + "Give {them} another tank first."
}

fn explain_releases(lander: Lander, phase_id: Int) -> Text {
  phase = phase_label(lander, phase_id)
  payload_first = departures_after(lander, phase_id).sorted_by(each => not each.is_payload)
  names = payload_first.map(departure => departure.name)
  (leave, them) = if names.size == 1 { ("leaves", "it") } else { ("leave", "them") }
  "{phase} can't be removed while {up_to_three(names)} {leave} after it. "
    + "Give {them} another phase, or let {them} stay aboard, first."
}
