import ./rules/lander { Phase, Terms }
import ./rules/parts { Part }
import ./rules/tanks { Tank }
import ./rules/units { Name }
import ./samples
import ./testing/older_save { older_round_trip }

// A few rows are enough, since each field of each one is tried.
type Phases = List<Phase> where it.size <= 3
type Parts = List<Part> where it.size <= 3
type Tanks = List<Tank> where 1 <= it.size <= 3

// What a lander is made from. A release or a tank is taken as a count through the choices.
data Plan {
  name: Name,
  terms: Terms,
  phases: Phases,
  parts: Parts,
  tanks: Tanks,
  payload_leaves_after: Int?,
}

fn lander_of(plan: Plan) -> Lander {
  var lander = Lander(plan.name, terms: plan.terms)
  tank_ids = plan.tanks.map(tank => lander.add_tank(Tank { ..tank, leaves_after: none }))
  lander.remove_tank(0)
  ids = plan.phases.map(phase => lander.add_phase(phase))
  for at, phase in plan.phases {
    tank_id = tank_ids[phase.tank_id.floor_mod(tank_ids.size)]
    lander.replace_phase(Phase { ..phase, id: ids[at], tank_id })
  }

  // A tank that a later burn needs stays aboard.
  for at, tank in plan.tanks {
    leaving = Tank { ..tank, id: tank_ids[at], leaves_after: pick(ids, tank.leaves_after) }
    lander.replace_tanks([leaving]) catch :tank_has_left(_, _) { continue }
  }

  for part in plan.parts {
    lander.add_part(Part { ..part, leaves_after: pick(ids, part.leaves_after) })
  }

  lander.release_payload_after(pick(ids, plan.payload_leaves_after))
  lander
}

fn pick(ids: [Int], count: Int?) -> Int? { ids.get((try count).floor_mod(ids.size + 1)) }

// The path of every field at or below `node`, written as a message gives it.
fn fields_in(node: json.Node, path: Str) -> List<Text> {
  var found = List<Text>()
  match node.value() {
    :object(members) => for member in members {
      inner = if path.is_empty() { "{member.name}" } else { "{path}.{member.name}" }
      found.push(inner)
      found.append(fields_in(member.value, inner))
    }
    :list(items) => for at, item in items.list() { found.append(fields_in(item, "{path}[{at}]")) }
    else => {}
  }

  found
}

pub fn without_field(file: Str, path: Str) -> Text {
  var tree = json.parse(file).tree()
  _ = tree.remove_at(path.replace("[", ".").replace("]", "").split('.').list())
    else panic("the file has that field")
  tree.json()
}

fn problem_with(file: Str) -> Text? {
  _ = read(file) catch problem { return "{problem}" }
  none
}

test "any lander's file opens as the same lander" (plan: Plan) {
  lander = lander_of(plan)
  expect read(write(lander)) == lander
}

test "a file that lacks any field but a release is refused, and that field is named" (plan: Plan) {
  file = write(lander_of(plan))
  for path in fields_in(json.parse(file).root(), "") {
    if path.ends_with("leaves_after") { continue }
    expect problem_with(without_field(file, path)) == some("\"{path}\": is needed")
  }
}

test "a missing allowance is named even if its default would be out of order" {
  var lander = Lander("Test")
  lander.set_allowance(:layout, 20)
  lander.set_allowance(:detailed, 18)
  expect problem_with(without_field(write(lander), "terms.allowances.layout"))
    == some(`"terms.allowances.layout": is needed`)
}

test "a file may leave out a release, and then just that thing stays aboard" {
  var expected = copy samples.cargo
  expected.release_payload_after(none)
  file = without_field(write(samples.cargo), "payload_leaves_after")
  expect read(file) == expected
  expected.replace_part(Part { ..expected.parts[2], leaves_after: none })
  expect read(without_field(file, "parts[2].leaves_after")) == expected
}

test "a lander that's opened keeps each tank's phases and release, under new ids" (plan: Plan) {
  saved = lander_of(plan)
  var lander = copy samples.cargo
  lander.replace_with(saved)
  expect lander.equals_but_for_ids(saved)
  expect lander.phases.map(phase => lander.tank_place(phase.tank_id))
    == saved.phases.map(phase => saved.tank_place(phase.tank_id))
  expect lander.tanks.all(tank => tank.id != samples.cargo.tanks[0].id)
}

test "a file that breaks a rule about tanks is refused, and says which" {
  file = json.encode(samples.round_trip)
  (before, some(rest)) = file.cut_text(`"tanks":[`) else panic("it has tanks")
  (tanks, some(after)) = rest.cut(']') else panic("the list ends")
  for listed in ["", [tanks; 5].join(",")] {
    expect problem_with("{before}\"tanks\":[{listed}]{after}")
      == some(`"tanks": must have 1 to 8 tanks`)
  }

  expect problem_with(file.replace(`"tank_id":6`, `"tank_id":99`))
    == some(`"phases[3].tank_id": isn't the id of a tank`)
  for broken in ["{tanks},{tanks}", tanks.replace(`"leaves_after":5`, `"leaves_after":99`)] {
    expect problem_with("{before}\"tanks\":[{broken}]{after}") is not none
  }
}

test "an older copy opens with one main tank, which stays aboard and feeds every phase" {
  lander = read(older_round_trip)
  expect lander.tanks == [Tank { id: 0, name: "Main tank", size: 1950, unusable: 4 }]
  expect lander.phases.map(phase => phase.tank_id) == [0, 0, 0, 0, 0]
  expect lander.terms == Terms { launch_limit: 2750, payload: 20, reserve: 2 }
  expect lander.parts == json.parse(older_round_trip).at("parts").decode<List<Part>>()
}

test "an older copy keeps its allowances and its payload's release, whatever its next id is" {
  file = older_round_trip
    .replace(`"layout":15.0`, `"layout":16.5`)
    .replace(`"next_id":17`, `"payload_leaves_after":3,"next_id":72057594037927936`)
  expect read(file).terms.allowances.layout == 16.5 and read(file).payload_leaves_after == some(3)
}

test "an older copy is still refused if it lacks any field but a release" {
  for path in fields_in(json.parse(older_round_trip).root(), "") {
    if path.ends_with("leaves_after") { continue }
    expect problem_with(without_field(older_round_trip, path)) == some("\"{path}\": is needed")
  }
}

test "a newer file that has lost both its version and its tanks doesn't pass for an older one" {
  file = without_field(without_field(write(samples.cargo), "tanks"), "stet_version")
  expect problem_with(file) is not none
}
