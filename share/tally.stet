// Where a candidate stands on one skill.

// Only qualified interviewers' marks are counted.
pub data Tally { key skill: Text, passes: Size, failures: Size }

pub table Standing | label: Str | is_settled: Bool {
  untested         | "Untested" | false
  disputed         | "Disputed" | false
  passed           | "Passed"   | true
  failed           | "Failed"   | true
}

pub fn Tally.standing(self) -> Standing {
  claim (result is :untested) == (@passes + @failures == 0)
  claim (result is :disputed) == (@passes > 0 and @passes == @failures)
  claim (result is :passed) == (@passes > @failures)

  if @passes > @failures { return :passed }
  if @failures > @passes { return :failed }
  if @passes == 0 { :untested } else { :disputed }
}

// A split vote is spelled out, so that a majority doesn't hide that someone disagreed.
pub fn Tally.label(self) -> Text {
  if @passes == 0 or @failures == 0 { return @standing().label }
  "{@standing().label} {max(@passes, @failures)}–{min(@passes, @failures)}"
}

pub fn skills_with(tallies: [Tally], standing: Standing) -> List<Text> {
  tallies.filter(it => it.standing() == standing).map(it => it.skill)
}
