// Finds the fewest people who cover some skills between them. Taking whoever covers the most isn't
// enough, so this tries each combination of skills, of which there are at most 4,096.

// `skills` has a bit for each skill that this person can cover.
pub data Helper { skills: u16, has_seen_marks: Bool, workload: Int }

data Team { members: List<Int> = [], seen_marks: Int = 0, workload: Int = 0 }

fn Team.cost(self) -> (Int, Int, Int) { (@members.size, @seen_marks, @workload) }

// Returns the positions of the fewest helpers who cover all that any of them can. Among teams of
// that size, it prefers people who haven't seen the marks, and then those with the least to do.
pub fn smallest(helpers: [Helper]) -> List<Int> {
  var wanted: u16 = 0
  for person in helpers { wanted |= person.skills }

  // The best team so far for each set of skills. A team only grows into a larger number.
  var best = Map<u16, Team>()
  best[0] = Team {}
  for covered in 0..wanted {
    team = copy (best.get(covered) else continue)
    for at, person in helpers {
      if covers_first(person, wanted & ~covered) {
        keep_better(edit best, covered | person.skills, joined_by(team, at, person))
      }
    }
  }

  best.get(wanted)?.members else panic("everyone together covers what's wanted")
}

// Someone has to cover the first missing skill, so only those who can need to be tried next.
fn covers_first(person: Helper, missing: u16) -> Bool {
  (person.skills & missing).trailing_zeros() == missing.trailing_zeros()
}

fn joined_by(take team: Team, at: Int, person: Helper) -> Team {
  team.members.push(at)
  team.workload += person.workload
  if person.has_seen_marks { team.seen_marks += 1 }
  team
}

fn keep_better(edit best: Map<u16, Team>, covered: u16, take team: Team) {
  if best.get(covered) is some(rival) and rival.cost() <= team.cost() { return }
  best[covered] = team
}
