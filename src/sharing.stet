// Shares out skills among a panel whose members may have room for only some. Skills go by their
// positions, and a sharing has the id of whoever takes each.

// A judge who has been matched against the skills, so `can_take` has an answer for each.
pub data MatchedJudge { id: Text, can_take: List<Bool>, room: Size, has_seen_marks: Bool }

pub fn MatchedJudge.is_full(self, given: [Text?]) -> Bool { load(given, @id) >= @room }

pub fn load(given: [Text?], id: Str) -> Int { given.count(it => it == id) }

// Places as many urgent skills as possible, and then as many others, since one that has a place
// never loses it. Someone who has seen the marks gets one more only if nobody else can.
pub fn share(judges: [MatchedJudge], is_urgent: [Bool]) -> List<Text?> {
  proved require has_one_judge_per_id(judges)
  claim result.size == is_urgent.size and is_fair(judges, result)

  var given: List<Text?> = List.filled(is_urgent.size, none)
  for skill in List.filled_by(is_urgent.size, at => at).sorted_by(at => not is_urgent[at]) {
    for must_be_blind in [true, false] {
      var tried = List.filled(given.size, false)
      if given[skill] is none
          and placed(judges, given, skill, must_be_blind, edit tried) is some(wider) {
        given = wider
      }
    }
  }

  given
}

// Finds a place for one more skill. If all who could take it are full, it takes another skill's
// place, and that one looks for a place in turn. `must_be_blind` is about whoever ends up with
// more.
fn placed(
  judges: [MatchedJudge],
  take given: List<Text?>,
  skill: Int,
  must_be_blind: Bool,
  edit tried: List<Bool>,
) -> List<Text?>? {
  proved require has_one_judge_per_id(judges) and is_fair(judges, given)
  proved require 0 <= skill < given.size and given[skill] is none
  claim if result is some(wider) { wider.size == old given.size and is_fair(judges, wider) }

  if first_with_room(judges, given, skill, must_be_blind) is some(person) {
    given[skill] = person.id
    return given
  }

  tried[skill] = true
  for other, holder in given {
    if tried[other] or not judges.any(it => it.id == holder and it.can_take[skill]) { continue }
    var swapped = copy given
    swapped.swap(skill, other)

    // allow(may-not-terminate): each call is for a skill that hasn't been tried.
    if placed(judges, swapped, other, must_be_blind, edit tried) is some(wider) { return wider }
  }

  none
}

fn first_with_room(
  judges: [MatchedJudge],
  given: [Text?],
  skill: Int,
  must_be_blind: Bool,
) -> MatchedJudge? {
  free = judges.filter(it => it.can_take[skill] and not it.is_full(given))
  if free.first_where(it => not it.has_seen_marks) is some(person) { return person }
  if must_be_blind { none } else { free.first() }
}

pub spec fn has_one_judge_per_id(judges: [MatchedJudge]) -> Bool {
  every one in judges {
    every other in judges { one.id != other.id or identical(one, other) }
  }
}

// Nobody has more than their room, or a skill that they can't take. Someone who has seen the marks
// has a skill only if all who could take it blind are full.
pub spec fn is_fair(judges: [MatchedJudge], given: [Text?]) -> Bool {
  (every person in judges { load(given, person.id) <= person.room })
    and every skill, holder in given {
      holder is none or any person in judges {
        person.id == holder
          and person.can_take.get(skill) == true
          and (not person.has_seen_marks or has_no_blind_room(judges, given, skill))
      }
    }
}

spec fn has_no_blind_room(judges: [MatchedJudge], given: [Text?], skill: Int) -> Bool {
  every it in judges {
    it.has_seen_marks or it.can_take.get(skill) != true or load(given, it.id) >= it.room
  }
}
