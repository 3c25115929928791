fn free(skills: u16) -> Helper { Helper { skills, has_seen_marks: false, workload: 0 } }

expect smallest([]).is_empty()

test "whoever covers the most may not be on the smallest team" {
  expect smallest([free(0b011110), free(0b000111), free(0b111000)]) == [1, 2]
}

test "hundreds of helpers for twelve skills" {
  expect smallest(List.filled_by(300, at => free(u16(1) << (at % 12)))).size == 12
}

fn covered_by(team: [Helper]) -> u16 {
  var skills: u16 = 0
  for person in team { skills |= person.skills }
  skills
}

fn plain_cost(team: [Helper]) -> (Int, Int, Int) {
  (team.size, team.count(it => it.has_seen_marks), team.sum(it => it.workload))
}

test "no other team is better" (drawn: [(u8, u8, Bool, u8); 7]) {
  // Each covers about a quarter of the skills, so that teams have several people.
  helpers = drawn.map(((a, b, has_seen_marks, workload)) => Helper {
    skills: a & b,
    has_seen_marks,
    workload,
  })

  chosen = smallest(helpers).map(at => helpers[at])
  expect covered_by(chosen) == covered_by(helpers)

  for subset in 0..128 {
    var team = List<Helper>()
    for at, person in helpers {
      if ((subset >> at) & 1) == 1 { team.push(person) }
    }

    if covered_by(team) == covered_by(helpers) { expect plain_cost(chosen) <= plain_cost(team) }
  }
}
