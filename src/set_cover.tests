fn free(skills: u16) -> PackedJudge { PackedJudge { skills, has_seen_marks: false, workload: 0 } }

expect smallest([]).is_empty()

test "whoever covers the most may not be on the smallest panel" {
  expect smallest([free(0b011110), free(0b000111), free(0b111000)]) == [1, 2]
}

test "hundreds of judges for twelve skills" {
  expect smallest(List.filled_by(300, at => free(u16(1) << (at % 12)))).size == 12
}

fn covered_by(panel: [PackedJudge]) -> u16 {
  var skills: u16 = 0
  for person in panel { skills |= person.skills }
  skills
}

fn plain_cost(panel: [PackedJudge]) -> (Int, Int, Int) {
  (panel.size, panel.count(it => it.has_seen_marks), panel.sum(it => it.workload))
}

test "no other panel is better" (drawn: [(u8, u8, Bool, u8); 7]) {
  // Each covers about a quarter of the skills, so that panels have several people.
  judges = drawn.map(((a, b, has_seen_marks, workload)) => PackedJudge {
    skills: a & b,
    has_seen_marks,
    workload,
  })

  chosen = smallest(judges).map(at => judges[at])
  expect covered_by(chosen) == covered_by(judges)

  for subset in 0..128 {
    var panel = List<PackedJudge>()
    for at, person in judges {
      if ((subset >> at) & 1) == 1 { panel.push(person) }
    }

    if covered_by(panel) == covered_by(judges) { expect plain_cost(chosen) <= plain_cost(panel) }
  }
}

// ## With too little room

fn with_room(room: Size, skills: u16) -> PackedJudge { PackedJudge { ..free(skills), room } }

test "nobody is seated twice, or without any room" {
  expect smallest([with_room(2, 0b1111), with_room(0, 0b1111), free(0b0001), free(0b0010)])
    == [0, 2, 3]
  expect smallest([with_room(0, 0b11), free(0b01)]) == [1]
}

test "twelve skills go to as few people as have room for them" {
  room = each(1..=12)
  expect smallest(List.filled(50, with_room(room, 0xfff))).size == 12.ceil_div(room)
}

// By Hall's theorem, what's left out is the most by which any of the skills outnumber the room of
// those who can take them.
fn most_covered(panel: [PackedJudge], among: u16) -> Int {
  var left_out = 0
  for subset in 0..=among {
    if (subset & among) != subset { continue }
    room = panel.sum(it => if (it.skills & subset) == 0 { 0 } else { Int(it.room) })
    left_out = max(left_out, subset.count_ones() - room)
  }

  among.count_ones() - left_out
}

fn plain_rank(panel: [PackedJudge], urgent: u16) -> (Int, Int, (Int, Int, Int)) {
  (-most_covered(panel, urgent), -most_covered(panel, 0x7f), plain_cost(panel))
}

test "no other panel covers more within its room, or is better" (
  drawn: [(u8, u8, Bool, u8); 6],
  bits: u8,
) {
  urgent = u16(bits & 0x7f)
  judges = drawn.map(((skills, room, has_seen_marks, workload)) => PackedJudge {
    skills: skills & 0x7f,
    has_seen_marks,
    workload,
    room: room % 4,
  })

  chosen = smallest(judges, urgent: urgent)
  expect Set.of(chosen).size == chosen.size
  rank = plain_rank(chosen.map(at => judges[at]), urgent)
  for subset in 0..64 {
    panel = List.filled_by(6, at => at).filter(at => ((subset >> at) & 1) == 1)
    expect rank <= plain_rank(panel.map(at => judges[at]), urgent)
  }
}
