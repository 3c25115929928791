import ./state { card }

const coding = Skill { id: 1, name: "Coding", judge_ids: ["ann", "bo", "cy", "di"] }
const design = Skill { id: 2, name: "Design", judge_ids: ["bo", "cy"] }

// The workloads are Ann's, Bo's, Cy's and Di's. Anyone past the end of them isn't available.
fn panel_for(skills: [Skill], filed: [Scorecard], workloads: [Int] = [0, 0, 0, 0]) -> Text {
  ids: List<Text> = ["ann", "bo", "cy", "di"]
  available =
    List.filled_by(workloads.size, at => Interviewer { id: ids[at], workload: workloads[at] })
  assign(skills, filed, available).map(id => Text(id else "nobody")).join(" ")
}

test "one busy person who covers everything beats two who are free" {
  expect panel_for([coding, design], [], [0, 5, 4, 0]) == "cy cy"
}

test "someone who hasn't seen the marks beats someone with less to do" {
  expect panel_for([design], [card("bo", "+Coding")], [0, 0, 9, 0]) == "cy"
}

test "a tie goes to someone who hasn't seen the marks, even if that takes a longer panel" {
  filed = [card("ann", "+Coding"), card("bo", "-Coding"), card("cy", "+Writing")]
  expect panel_for([coding, design], filed).starts_with("di ")
  expect panel_for([coding, design], filed, [0, 0, 0]) == "cy cy"
}

test "a skill that two of the panel could test goes to the one who hasn't seen the marks" {
  writing = Skill { id: 3, name: "Writing", judge_ids: ["ann"] }
  expect panel_for([coding, design, writing], [card("ann", "+Speaking")]) == "bo bo ann"
}

test "a skill that nobody can add a mark to doesn't hold up the rest" {
  expect panel_for([design, coding], [card("bo", "+Design"), card("cy", "-Design")]) == "nobody ann"
  expect panel_for([design, coding], [], [0]) == "nobody ann"
  expect panel_for([design], [], []) == "nobody" and panel_for([], []) == ""
}
