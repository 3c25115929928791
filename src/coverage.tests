import ./team { card }

fn coding_after(filed: [Scorecard]) -> Text {
  // Ann is listed twice, as a direct call could do, and still has one vote.
  tally_of(Skill { id: 1, name: "Coding", judge_ids: ["ann", "ann", "bo", "cy"] }, filed).label()
}

test "a skill is untested until someone who is qualified marks it" {
  expect coding_after([]) == "Untested"
  expect coding_after([card("ann", "+Design"), card("di", "+Coding")]) == "Untested"
  expect coding_after([card("ann", "-Design +CODING")]) == "Passed"
  expect coding_after([card("ann", "-Coding"), card("bo", "-Coding")]) == "Failed"
}

test "a tie is a dispute, and only a qualified mark can start or settle one" {
  expect coding_after([card("ann", "+Coding"), card("di", "-Coding")]) == "Passed"

  tie: List<Scorecard> = [card("ann", "+Coding"), card("bo", "-Coding")]
  expect coding_after(tie) == "Disputed 1–1"
  expect coding_after(tie + [card("di", "+Coding")]) == "Disputed 1–1"
  expect coding_after(tie + [card("cy", "+Coding")]) == "Passed 2–1"
  expect coding_after(tie + [card("cy", "-Coding")]) == "Failed 2–1"
}

test "a later scorecard's mark counts only if it's the skill's earliest qualified one" {
  filed: List<Scorecard> = [card("ann", "+Design"), card("bo", "+Golf"), card("di", "+Coding")]
  expect coding_after(filed + [card("ann", "-Coding")]) == "Failed"
  expect coding_after(filed + [card("ann", "-Coding"), card("bo", "+Coding")]) == "Failed"
  expect coding_after(filed + [card("ann", "-Coding"), card("cy", "+Coding")]) == "Disputed 1–1"
  expect coding_after(filed + [card("cy", "+CODING"), card("ann", "-Coding")]) == "Passed"
}
