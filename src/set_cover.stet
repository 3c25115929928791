// Finds the fewest people who cover some skills between them. Taking whoever covers the most isn't
// enough, so this tries each combination of skills, of which there are at most 4,096.
import ../share/job_details { max_skills }

// `skills` has a bit for each skill that this person can cover, and `room` is how many they may
// take.
pub data Helper { skills: u16, has_seen_marks: Bool, workload: Int, room: Size = max_skills }

fn Helper.reach(self) -> Int { min(@skills.count_ones(), @room) }

data Team { members: List<Int> = [], seen_marks: Int = 0, workload: Int = 0 }

fn Team.cost(self) -> (Int, Int, Int) { (@members.size, @seen_marks, @workload) }

// Returns the positions of the fewest helpers who cover as many `urgent` skills as possible, and
// then as many others. Among teams of that size, it prefers people who haven't seen the marks, and
// then those with the least to do.
pub fn smallest(helpers: [Helper], urgent: u16 = 0) -> List<Int> {
  var wanted: u16 = 0
  for person in helpers {
    if person.room > 0 { wanted |= person.skills }
  }

  must_choose = helpers.any(it => 0 < it.room < it.skills.count_ones())
  if must_choose {
    person_by_person(helpers, wanted, urgent)
  } else {
    skill_by_skill(helpers, wanted)
  }
}

// ## When everyone has room for all of their skills, or for none

fn skill_by_skill(helpers: [Helper], wanted: u16) -> List<Int> {
  // The best team so far for each set of skills. A team only grows into a larger number.
  var best = Map<u16, Team>()
  best[0] = Team {}
  for covered in 0..wanted {
    team = copy (best.get(covered) else continue)
    for at, person in helpers {
      if person.room > 0 and covers_first(person, wanted & ~covered) {
        keep_better(edit best, covered | person.skills, joined_by(team, at, person))
      }
    }
  }

  best.get(wanted)?.members else panic("everyone together covers what's wanted")
}

// Someone has to cover the first missing skill, so only those who can need to be tried next.
fn covers_first(person: Helper, missing: u16) -> Bool {
  (person.skills & missing).trailing_zeros() == missing.trailing_zeros()
}

fn joined_by(take team: Team, at: Int, person: Helper) -> Team {
  team.members.push(at)
  team.workload += person.workload
  if person.has_seen_marks { team.seen_marks += 1 }
  team
}

fn keep_better(edit best: Map<u16, Team>, covered: u16, take team: Team) {
  if best.get(covered) is some(rival) and rival.cost() <= team.cost() { return }
  best[covered] = team
}

// ## When someone has room for only some
// The search above could then seat them twice, so this one gives each person a single turn.

fn person_by_person(helpers: [Helper], wanted: u16, urgent: u16) -> List<Int> {
  // The best team so far for each set of skills.
  var best: List<Team?> = List.filled(Int(wanted) + 1, none)
  best[0] = Team {}
  able = List.filled_by(helpers.size, at => at).filter(at => helpers[at].reach() > 0)
  for at in able.sorted_by(at => -helpers[at].reach()) {
    person = helpers[at]

    // Going down, this never comes to a team that the person has just joined.
    for covered in reverse 0..wanted {
      missing = wanted & ~covered
      size = best[covered]?.members.size else continue
      if (person.skills & missing) == 0 { continue }

      // Nobody who comes later can take more skills than this person.
      least = size + missing.count_ones().ceil_div(person.reach())
      if best[wanted] is some(whole) and whole.members.size < least { continue }

      team = joined_by(best[covered] else never, at, person)
      try_each_share(edit best, team, covered, person.skills & missing, person.room)
    }
  }

  widest(best, urgent).members
}

fn widest(best: [Team?], urgent: u16) -> Team {
  var chosen = Team {}, most = (0, 0)
  for covered, found in best {
    team = found else continue
    counts = ((covered & urgent).count_ones(), covered.count_ones())
    if counts > most or (counts == most and team.cost() < chosen.cost()) {
      (chosen, most) = (team, counts)
    }
  }

  chosen
}

// Offers `team` for `covered`, plus each way of filling `room` from `choices`. Taking fewer would
// never make for a better team.
fn try_each_share(edit best: List<Team?>, team: Team, covered: u16, choices: u16, room: Int) {
  claim terminates

  if 0 < room < choices.count_ones() {
    var left = choices
    while left.count_ones() >= room {
      skill = u16(1) << left.trailing_zeros()
      left &= ~skill
      try_each_share(edit best, team, covered | skill, left, room - 1)
    }

    return
  }

  all = if room == 0 { covered } else { covered | choices }
  if best[all] is some(rival) and rival.cost() <= team.cost() { return }
  best[all] = copy team
}
