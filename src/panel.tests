import ./state { card }

const coding = Skill { id: 1, name: "Coding", judge_ids: ["ann", "bo", "cy", "di"] }
const design = Skill { id: 2, name: "Design", judge_ids: ["bo", "cy"] }

// The workloads are Ann's, Bo's, Cy's and Di's. Anyone past the end of them isn't available.
fn panel_for(skills: [Skill], filed: [Scorecard], workloads: [Int] = [0, 0, 0, 0]) -> Text {
  ids: List<Text> = ["ann", "bo", "cy", "di"]
  available =
    List.filled_by(workloads.size, at => Interviewer { id: ids[at], workload: workloads[at] })
  assign(skills, filed, available).map(id => Text(id else "nobody")).join(" ")
}

test "one busy person who covers everything beats two who are free" {
  expect panel_for([coding, design], [], [0, 5, 4, 0]) == "cy cy"
}

test "someone who hasn't seen the marks beats someone with less to do" {
  expect panel_for([design], [card("bo", "+Coding")], [0, 0, 9, 0]) == "cy"
}

test "a tie goes only to someone who hasn't seen the marks, even if that takes a longer panel" {
  filed = [card("ann", "+Coding"), card("bo", "-Coding"), card("cy", "+Writing")]
  expect panel_for([coding, design], filed).starts_with("di ")
  expect panel_for([coding, design], filed, [0, 0, 0]) == "nobody bo"
}

test "a skill that two of the panel could test goes to the one who hasn't seen the marks" {
  writing = Skill { id: 3, name: "Writing", judge_ids: ["ann"] }
  expect panel_for([coding, design, writing], [card("ann", "+Speaking")]) == "bo bo ann"
}

test "a skill that nobody can add a mark to doesn't hold up the rest" {
  expect panel_for([design, coding], [card("bo", "+Design"), card("cy", "-Design")]) == "nobody ann"
  expect panel_for([design, coding], [], [0]) == "nobody ann"
  expect panel_for([design], [], []) == "nobody" and panel_for([], []) == ""
}

// ## Against every other panel

// What one person has to do with one skill.
type Part = unqualified | qualified | marked(is_pass: Bool)

data Colleague { parts: [Part; 3], has_filed_before: Bool, workload: u8 }

fn Colleague.has_seen_marks(self) -> Bool {
  @has_filed_before or @parts.any(it => it is :marked(_))
}

// The positions of the people whom NOTES.md lets a skill go to.
fn allowed(people: [Colleague], skill: Int) -> List<Int> {
  able = List.filled_by(people.size, at => at).filter(at => people[at].parts[skill] is :qualified)
  blind = able.filter(at => not people[at].has_seen_marks())
  if people.any(it => it.parts[skill] is :marked(_)) { blind } else { able }
}

fn cost(people: [Colleague], panel: [Int]) -> (Int, Int, Int) {
  (panel.size, panel.count(at => people[at].has_seen_marks()), panel.sum(at => people[at].workload))
}

// People and skills are named by their positions.
fn assigned_among(people: [Colleague]) -> List<Int?> {
  var skills = List.filled_by(3, id => Skill { id, name: "{id}" })
  var filed = List<Scorecard>(), available = List<Interviewer>()
  for who, person in people {
    available.push(Interviewer { id: "{who}", workload: person.workload })
    if person.has_filed_before { filed.push(card("{who}", "+Speaking")) }
    for at, part in person.parts {
      if part is not :unqualified { skills[at].judge_ids.push("{who}") }
      if part is :marked(is_pass) {
        filed.push(card("{who}", if is_pass { "+{at}" } else { "-{at}" }))
      }
    }
  }

  assign(skills, filed, available).map(id => id?.to_int())
}

test "no other panel is shorter, or has people whom it should prefer" (people: [Colleague; 5]) {
  assigned = assigned_among(people)
  for skill, seat in assigned {
    may_test = allowed(people, skill)
    expect if seat is some(who) { may_test.has(who) } else { may_test.is_empty() }
  }

  everyone = List.filled_by(5, at => at)
  panel = everyone.filter(who => assigned.has(who))
  for subset in 0..32 {
    rival = everyone.filter(who => ((subset >> who) & 1) == 1)
    will_do = [0, 1, 2].all(skill => {
      assigned[skill] is none or allowed(people, skill).any(who => rival.has(who))
    })

    if will_do { expect cost(people, panel) <= cost(people, rival) }
  }
}
