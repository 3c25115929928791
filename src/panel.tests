import ./team { card }

const coding = Skill { id: 1, name: "Coding", judge_ids: ["ann", "bo", "cy", "di"] }
const design = Skill { id: 2, name: "Design", judge_ids: ["bo", "cy"] }

// Who gets each skill. `workloads` and `rooms` are in the order of `available`. Without them,
// nobody has anything to do, or any limit.
fn panel_for(
  skills: [Skill],
  filed: [Scorecard],
  available: Str = "ann bo cy di",
  workloads: [Int] = [0, 0, 0, 0],
  rooms: [Size] = [max_skills; 4],
) -> Text {
  ids = available.words().list()
  people = List.filled_by(ids.size, at => AvailableJudge {
    id: ids[at],
    workload: workloads[at],
    room: rooms[at],
  })

  assign(skills, filed, people).map(id => Text(id else "nobody")).join(" ")
}

test "one busy person who covers everything beats two who are free" {
  expect panel_for([coding, design], [], workloads: [0, 5, 4, 0]) == "cy cy"
}

test "someone who hasn't seen the marks beats someone with less to do" {
  expect panel_for([design], [card("bo", "+Coding")], workloads: [0, 0, 9, 0]) == "cy"
}

test "a tie goes only to someone who hasn't seen the marks, even if that takes a longer panel" {
  filed = [card("ann", "+Coding"), card("bo", "-Coding"), card("cy", "+Writing")]
  expect panel_for([coding, design], filed).starts_with("di ")
  expect panel_for([coding, design], filed, available: "ann bo cy") == "nobody bo"
}

test "a skill that two of the panel could test goes to the one who hasn't seen the marks" {
  writing = Skill { id: 3, name: "Writing", judge_ids: ["ann"] }
  expect panel_for([coding, design, writing], [card("ann", "+Speaking")]) == "bo bo ann"
}

test "a skill that nobody can add a mark to doesn't hold up the rest" {
  expect panel_for([design, coding], [card("bo", "+Design"), card("cy", "-Design")]) == "nobody ann"
  expect panel_for([design, coding], [], available: "ann") == "nobody ann"
  expect panel_for([design], [], available: "") == "nobody" and panel_for([], []) == ""
}

test "a skill moves to someone else to make room for another" {
  expect panel_for([coding, design], [], rooms: [0, 1, 0, 1]) == "di bo"
}

test "an untested skill gets the last place before a disputed one" {
  filed = [card("ann", "+Coding"), card("di", "-Coding")]
  expect panel_for([coding, design], filed, available: "ann bo", rooms: [1, 1]) == "nobody bo"
}

test "a skill moves between two who haven't seen the marks, so that one more is judged blind" {
  judges = ["ann bo", "ann", "ann cy", "bo", "cy"]
  skills =
    judges.map(ids => Skill { id: 0, name: ids, judge_ids: ids.words().list().map(it => Text(it)) })
  expect panel_for(skills, [card("cy", "+Speaking")], available: "ann bo cy", rooms: [2, 2, 2])
    == "bo ann ann bo cy"
}

// ## Against every other panel

// What one person has to do with one skill.
type Part = unqualified | qualified | marked(is_pass: Bool)

data Colleague { parts: [Part; 3], has_filed_before: Bool, workload: u8 }

fn Colleague.has_seen_marks(self) -> Bool {
  @has_filed_before or @parts.any(it => it is :marked(_))
}

// The positions of the people whom NOTES.md lets a skill go to.
fn allowed(people: [Colleague], skill: Int) -> List<Int> {
  able = List.filled_by(people.size, at => at).filter(at => people[at].parts[skill] is :qualified)
  blind = able.filter(at => not people[at].has_seen_marks())
  if people.any(it => it.parts[skill] is :marked(_)) { blind } else { able }
}

fn cost(people: [Colleague], panel: [Int]) -> (Int, Int, Int) {
  (panel.size, panel.count(at => people[at].has_seen_marks()), panel.sum(at => people[at].workload))
}

// People and skills are named by their positions.
fn assigned_among(people: [Colleague], rooms: [Size]) -> List<Int?> {
  var skills = List.filled_by(3, id => Skill { id, name: "{id}" })
  var filed = List<Scorecard>(), available = List<AvailableJudge>()
  for who, person in people {
    available.push(AvailableJudge { id: "{who}", workload: person.workload, room: rooms[who] })
    if person.has_filed_before { filed.push(card("{who}", "+Speaking")) }
    for at, part in person.parts {
      if part is not :unqualified { skills[at].judge_ids.push("{who}") }
      if part is :marked(is_pass) {
        filed.push(card("{who}", if is_pass { "+{at}" } else { "-{at}" }))
      }
    }
  }

  assign(skills, filed, available).map(id => id?.to_int())
}

test "no other panel is shorter, or has people whom it should prefer" (people: [Colleague; 5]) {
  assigned = assigned_among(people, [3, 3, 3, 3, 3])
  for skill, seat in assigned {
    may_test = allowed(people, skill)
    expect if seat is some(who) { may_test.has(who) } else { may_test.is_empty() }
  }

  everyone = List.filled_by(5, at => at)
  panel = everyone.filter(who => assigned.has(who))
  for subset in 0..32 {
    rival = everyone.filter(who => ((subset >> who) & 1) == 1)
    will_do = [0, 1, 2].all(skill => {
      assigned[skill] is none or allowed(people, skill).any(who => rival.has(who))
    })

    if will_do { expect cost(people, panel) <= cost(people, rival) }
  }
}

fn fits(people: [Colleague], rooms: [Size], seats: [Int?]) -> Bool {
  [0, 1, 2].all(skill => {
    who = seats[skill] else return true
    allowed(people, skill).has(who) and seats.count(it => it == who) <= rooms[who]
  })
}

// What NOTES.md wants of a panel, in its order. Less is better.
fn rank(people: [Colleague], seats: [Int?]) -> (Int, Int, (Int, Int, Int), Int) {
  left_out = [0, 1, 2].filter(skill => seats[skill] is none)
  (
    left_out.count(skill => not people.any(it => it.parts[skill] is :marked(_))),
    left_out.size,
    cost(people, [0, 1, 2, 3, 4].filter(who => seats.has(who))),
    seats.count(seat => seat is some(who) and people[who].has_seen_marks()),
  )
}

test "no other way of giving out the skills within the limits is better" (
  drawn: [(Colleague, u8); 5],
) {
  // Only the first two have marked anything, or few skills would have anyone left to judge them.
  var people = drawn.map(it => it.0)
  for edit person in people[2..] {
    for edit part in person.parts {
      if part is :marked(_) { part = :qualified }
    }
  }

  rooms = drawn.map(it => Size(it.1 % 3))
  assigned = assigned_among(people, rooms)
  expect fits(people, rooms, assigned)

  choices: List<Int?> = [none, 0, 1, 2, 3, 4]
  for number in 0..216 {
    rival = [choices[number % 6], choices[number / 6 % 6], choices[number / 36]]
    if fits(people, rooms, rival) { expect rank(people, assigned) <= rank(people, rival) }
  }
}
