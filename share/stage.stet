// Where a candidate is in the pipeline.

// `needs_marks` says that every skill has to have been judged first.
pub table Stage | label: Str     | tone: Literal | takes_opening: Bool | needs_marks: Bool {
  interviewing  | "Interviewing" | "primary"     | false               | false
  offered       | "Offer made"   | "primary"     | true                | true
  hired         | "Hired"        | "success"     | true                | false
  declined      | "Declined"     | ""            | false               | true
  withdrawn     | "Withdrawn"    | ""            | false               | false
}

pub fn Stage.is_out(self) -> Bool { self is :declined | :withdrawn }

pub table Stage.can_become(self, next: Stage) -> Bool {
  :interviewing                       | :offered or :declined => true
  :offered                            | :hired                => true
  :interviewing or :offered or :hired | :withdrawn            => true
  :offered or :declined or :withdrawn | :interviewing         => true
  _                                   | _                     => false
}

// The rule on openings and the code both read this column, so only a claim would notice a slip.
claim every it: Stage { it.takes_opening == (it is :offered | :hired) }

// Only those who are out can be erased, and the rule and the code both ask this who they are.
claim every it: Stage {
  it.is_out() == (it is not :interviewing and not it.takes_opening)
}

// There's no way to take an opening that skips the marks.
claim every from: Stage {
  every to: Stage {
    if from.can_become(to) and to.takes_opening { from.takes_opening or to.needs_marks }
  }
}
