// Finds the fewest people who cover some skills between them. Taking whoever covers the most isn't
// enough, so this tries each combination of skills, of which there are at most 4,096.
import ../share/job_details { max_skills }

// `skills` has a bit for each skill that this person can cover, and `room` is how many they may
// take.
pub data Helper { skills: u16, has_seen_marks: Bool, workload: Int, room: Size = max_skills }

fn Helper.reach(self) -> Int { min(@skills.count_ones(), @room) }

data Team { members: List<Int> = [], seen_marks: Int = 0, workload: Int = 0 }

fn Team.cost(self) -> (Int, Int, Int) { (@members.size, @seen_marks, @workload) }

// Returns the positions of the fewest helpers who cover as many `urgent` skills as possible, and
// then as many others. Among teams of that size, it prefers people who haven't seen the marks, and
// then those with the least to do.
pub fn smallest(helpers: [Helper], urgent: u16 = 0) -> List<Int> {
  var wanted: u16 = 0
  for person in helpers {
    if person.room > 0 { wanted |= person.skills }
  }

  must_choose = helpers.any(it => 0 < it.room < it.skills.count_ones())
  if must_choose {
    person_by_person(helpers, wanted, urgent)
  } else {
    skill_by_skill(helpers, wanted)
  }
}

// ## When everyone has room for all of their skills, or for none

fn skill_by_skill(helpers: [Helper], wanted: u16) -> List<Int> {
  // The best team so far for each set of skills. A team only grows into a larger number.
  var best = Map<u16, Team>()
  best[0] = Team {}
  for covered in 0..wanted {
    team = copy (best.get(covered) else continue)
    for at, person in helpers {
      if person.room > 0 and covers_first(person, wanted & ~covered) {
        keep_better(edit best, covered | person.skills, joined_by(team, at, person))
      }
    }
  }

  best.get(wanted)?.members else panic("everyone together covers what's wanted")
}

// Someone has to cover the first missing skill, so only those who can need to be tried next.
fn covers_first(person: Helper, missing: u16) -> Bool {
  (person.skills & missing).trailing_zeros() == missing.trailing_zeros()
}

fn joined_by(take team: Team, at: Int, person: Helper) -> Team {
  team.members.push(at)
  team.workload += person.workload
  if person.has_seen_marks { team.seen_marks += 1 }
  team
}

fn keep_better(edit best: Map<u16, Team>, covered: u16, take team: Team) {
  if best.get(covered) is some(rival) and rival.cost() <= team.cost() { return }
  best[covered] = team
}

// ## When someone has room for only some
// The search above could then seat them twice, so this one gives each person a single turn.

const no_team = Int.max_value()

// The cheapest team so far for each set of skills, and the sum of its members' prices.
data Best { teams: List<List<Int>>, prices: List<Int> }

// The team for the skills `from`, with one more member.
data Offer { from: u16, member: Int, price: Int }

fn person_by_person(helpers: [Helper], wanted: u16, urgent: u16) -> List<Int> {
  sets = Int(wanted) + 1
  var best = Best { teams: List.filled(sets, List<Int>()), prices: List.filled(sets, no_team) }
  best.prices[0] = 0

  prices = prices_of(helpers)
  turns = List
    .filled_by(helpers.size, at => at)
    .filter(at => helpers[at].reach() > 0)
    .sorted_by(at => (-helpers[at].reach(), prices[at]))
  for turn, member in turns {
    person = helpers[member]

    // The least that it could cost to cover so many skills, starting with this person. Nobody who
    // comes later can take more than they can.
    cheapest = turns[turn..].map(at => prices[at]).min() else never
    to_finish = List.filled_by(wanted.count_ones() + 1, count => {
      prices[member] + (count.ceil_div(person.reach()) - 1) * cheapest
    })

    // Going down, this never comes to a team that the person has just joined.
    for from in reverse 0..wanted {
      (so_far, missing) = (best.prices[from], wanted & ~from)
      if so_far == no_team or so_far + to_finish[missing.count_ones()] >= best.prices[wanted] {
        continue
      }

      offer = Offer { from, member, price: so_far + prices[member] }
      best.try_each_share(offer, from, person.skills & missing, person.room)
    }
  }

  best.teams[best.widest(urgent)]
}

// One number for each helper, whose sums rank teams as `Team.cost` does, but are quicker to
// compare.
fn prices_of(helpers: [Helper]) -> List<Int> {
  per_seen = helpers.sum(it => it.workload) + 1
  per_person = per_seen * (helpers.size + 1)
  helpers.map(it => per_person + it.workload + if it.has_seen_marks { per_seen } else { 0 })
}

// Makes the offer for `covered`, plus each way of filling `room` from `choices`. Taking fewer would
// never make for a better team.
fn Best.try_each_share(edit self, offer: Offer, covered: u16, choices: u16, room: Int) {
  if choices.count_ones() <= room { return @keep_cheaper(offer, covered | choices) }

  var left = choices
  while left.count_ones() >= room {
    skill = u16(1) << left.trailing_zeros()
    left &= ~skill
    if room == 1 {
      @keep_cheaper(offer, covered | skill)
    } else {
      // allow(may-not-terminate): each call has fewer choices.
      @try_each_share(offer, covered | skill, left, room - 1)
    }
  }
}

fn Best.keep_cheaper(edit self, offer: Offer, covered: u16) {
  if @prices[covered] <= offer.price { return }
  @prices[covered] = offer.price
  @teams[covered] = @teams[offer.from] + [offer.member]
}

// The set with the most urgent skills, then the most skills, and then the cheapest team.
fn Best.widest(self, urgent: u16) -> Int {
  var chosen = 0, highest = (0, 0, 0)
  for covered, price in @prices {
    if price == no_team { continue }
    rank = ((covered & urgent).count_ones(), covered.count_ones(), -price)
    if rank > highest { (chosen, highest) = (covered, rank) }
  }

  chosen
}
