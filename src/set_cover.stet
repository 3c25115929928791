// Finds the fewest people who cover some skills between them. Taking whoever covers the most isn't
// enough, so this tries each combination of skills, of which there are at most 4,096.
import ../share/job_details { max_skills }

// A judge as the search sees them, known only by their position. `skills` has a bit for each skill
// that they can cover, and `room` is how many they may take.
pub data PackedJudge { skills: u16, has_seen_marks: Bool, workload: Int, room: Size = max_skills }

fn PackedJudge.reach(self) -> Int { min(@skills.count_ones(), @room) }

// Some judges, by their positions, who cover a set of skills between them.
data Cover { members: List<Int> = [], seen_marks: Int = 0, workload: Int = 0 }

fn Cover.cost(self) -> (Int, Int, Int) { (@members.size, @seen_marks, @workload) }

// Returns the positions of the fewest judges who cover as many `urgent` skills as possible, and
// then as many others. Among covers of that size, it prefers people who haven't seen the marks, and
// then those with the least to do.
pub fn smallest(judges: [PackedJudge], urgent: u16 = 0) -> List<Int> {
  var wanted: u16 = 0
  for person in judges {
    if person.room > 0 { wanted |= person.skills }
  }

  must_choose = judges.any(it => 0 < it.room < it.skills.count_ones())
  if must_choose {
    person_by_person(judges, wanted, urgent)
  } else {
    skill_by_skill(judges, wanted)
  }
}

// ## When everyone has room for all of their skills, or for none

fn skill_by_skill(judges: [PackedJudge], wanted: u16) -> List<Int> {
  // The best cover so far for each set of skills. A cover only grows into a larger number.
  var best = Map<u16, Cover>()
  best[0] = Cover {}
  for covered in 0..wanted {
    cover = copy (best.get(covered) else continue)
    for at, person in judges {
      if person.room > 0 and covers_first(person, wanted & ~covered) {
        keep_better(edit best, covered | person.skills, joined_by(cover, at, person))
      }
    }
  }

  best.get(wanted)?.members else panic("everyone together covers what's wanted")
}

// Someone has to cover the first missing skill, so only those who can need to be tried next.
fn covers_first(person: PackedJudge, missing: u16) -> Bool {
  (person.skills & missing).trailing_zeros() == missing.trailing_zeros()
}

fn joined_by(take cover: Cover, at: Int, person: PackedJudge) -> Cover {
  cover.members.push(at)
  cover.workload += person.workload
  if person.has_seen_marks { cover.seen_marks += 1 }
  cover
}

fn keep_better(edit best: Map<u16, Cover>, covered: u16, take cover: Cover) {
  if best.get(covered) is some(rival) and rival.cost() <= cover.cost() { return }
  best[covered] = cover
}

// ## When someone has room for only some
// The search above could then seat them twice, so this one gives each person a single turn.

const no_cover = Int.max_value()

// The cheapest cover so far for each set of skills, and the sum of its members' prices.
data Best { covers: List<List<Int>>, prices: List<Int> }

// The cover for the skills `from`, with one more member.
data Extension { from: u16, member: Int, price: Int }

fn person_by_person(judges: [PackedJudge], wanted: u16, urgent: u16) -> List<Int> {
  sets = Int(wanted) + 1
  var best = Best { covers: List.filled(sets, List<Int>()), prices: List.filled(sets, no_cover) }
  best.prices[0] = 0

  prices = prices_of(judges)
  turns = List
    .filled_by(judges.size, at => at)
    .filter(at => judges[at].reach() > 0)
    .sorted_by(at => (-judges[at].reach(), prices[at]))
  for turn, member in turns {
    person = judges[member]

    // The least that it could cost to cover so many skills, starting with this person. Nobody who
    // comes later can take more than they can.
    cheapest = turns[turn..].map(at => prices[at]).min() else never
    to_finish = List.filled_by(wanted.count_ones() + 1, count => {
      prices[member] + (count.ceil_div(person.reach()) - 1) * cheapest
    })

    // Going down, this never comes to a cover that the person has just joined.
    for from in reverse 0..wanted {
      (so_far, missing) = (best.prices[from], wanted & ~from)
      if so_far == no_cover or so_far + to_finish[missing.count_ones()] >= best.prices[wanted] {
        continue
      }

      extension = Extension { from, member, price: so_far + prices[member] }
      best.try_each_share(extension, from, person.skills & missing, person.room)
    }
  }

  best.covers[best.widest(urgent)]
}

// One number for each judge, whose sums rank covers as `Cover.cost` does, but are quicker to
// compare.
fn prices_of(judges: [PackedJudge]) -> List<Int> {
  per_seen = judges.sum(it => it.workload) + 1
  per_person = per_seen * (judges.size + 1)
  judges.map(it => per_person + it.workload + if it.has_seen_marks { per_seen } else { 0 })
}

// Tries the extension for `covered`, plus each way of filling `room` from `choices`. Taking fewer
// would never make for a better cover.
fn Best.try_each_share(edit self, extension: Extension, covered: u16, choices: u16, room: Int) {
  if choices.count_ones() <= room { return @keep_cheaper(extension, covered | choices) }

  var left = choices
  while left.count_ones() >= room {
    skill = u16(1) << left.trailing_zeros()
    left &= ~skill
    if room == 1 {
      @keep_cheaper(extension, covered | skill)
    } else {
      // allow(may-not-terminate): each call has fewer choices.
      @try_each_share(extension, covered | skill, left, room - 1)
    }
  }
}

fn Best.keep_cheaper(edit self, extension: Extension, covered: u16) {
  if @prices[covered] <= extension.price { return }
  @prices[covered] = extension.price
  @covers[covered] = @covers[extension.from] + [extension.member]
}

// The set with the most urgent skills, then the most skills, and then the cheapest cover.
fn Best.widest(self, urgent: u16) -> Int {
  var chosen = 0, highest = (0, 0, 0)
  for covered, price in @prices {
    if price == no_cover { continue }
    rank = ((covered & urgent).count_ones(), covered.count_ones(), -price)
    if rank > highest { (chosen, highest) = (covered, rank) }
  }

  chosen
}
