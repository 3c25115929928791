import server/scenarios
import ./account { signed_in }
import ./main { play }
import ./people
import ./team { member }

// ## Which names are the same
// The rule in rules.stet compares by `comparison_key` too, so only these would notice a mistake in
// it.

// Goes by Unicode's lists of characters, and not by the functions that the code calls.
fn code_points(property: Str) -> Set<Int> {
  bounds = unicode.property_ranges(property) else panic("no such property")
  var codes = Set<Int>()
  for range in bounds.chunks(2) {
    for code in range[0]..=range[1] { codes.add(code) }
  }

  codes
}

test "a character changes a name just if it's a letter, an accent or a digit that shows" {
  set_time_limit(120s)
  kinds = [code_points("L"), code_points("M"), code_points("N")]
  var invisible = code_points("Default_Ignorable_Code_Point")
  for blank in [0x13441, 0x13442, 0x16fe4] { invisible.add(blank) }

  for code in 0..=0x10ffff {
    added = Char.of(code) else continue
    shows = kinds.any(it => it.has(code)) and not invisible.has(code)
    expect (code, comparison_key("an{added}n") != comparison_key("ann")) == (code, shows)
  }
}

test "case, and how a letter is encoded, make no difference" {
  expect comparison_key("Zoë O'Neil-Ng") == comparison_key("ZOE\u{308} O´NEIL NG")
  expect comparison_key("Zoë") == comparison_key("Zoe\u{34f}\u{308}")
  expect comparison_key("Việt") == comparison_key("Vie\u{302}\u{200d}\u{323}t")
  expect comparison_key("Strauß") == comparison_key("STRAUSS")
  expect comparison_key("ann 2") == comparison_key("ａｎｎ²")
}

test "order, accents and look-alike letters do" {
  expect comparison_key("ann") != comparison_key(each("nna", "änn", "\u{430}nn", "an", "annn"))
  expect comparison_key("änna") != comparison_key("annä")
  expect comparison_key("Işık") != comparison_key("IŞIK")
}

// ## Which names may be taken

test "nobody can go by a colleague's name" with scenarios {
  play(() => {
    (_, bo) = (member("ann"), member("bo"))
    expect bo.send(bo.renaming("Ann ")) fails e and e.message.contains("A colleague has that name.")

    inviting = Server.people.invite("ANN", "other@example.com", :interviewer)
    expect signed_in("admin").send(inviting) fails e
      and e.message.contains("A colleague has that name.")
  })
}

test "a name isn't made new by what a page doesn't show" with scenarios {
  play(() => {
    bo = member("bo")
    signed_in("admin").send(Server.people.invite("Jo Lee", "jo@example.com", :interviewer))
    for name in ["Jo  Lee", "Jo\u{a0}Lee", "Jo\nLee", "Jo Lee\u{200b}", "Jo L\u{ad}ee"] {
      expect bo.send(bo.renaming(name)) fails e and e.message.contains("A colleague has that name.")
    }
  })
}

const taken = "A colleague has that name. Add an initial or a team."
const unreadable = "A name needs a letter or a digit."

const redirected =
  "That name has an invisible character that sets the direction of text. Type it afresh."

test "a name that could pass for a colleague's is refused, in an invitation too" with scenarios {
  play(() => {
    (_, bo, admin) = (member("ann"), member("bo"), signed_in("admin"))
    refusals: [(Str, Str)] = [
      ("ann\u{2800}", taken),
      ("ann\u{1}", taken),
      ("ann.", taken),
      ("an\u{200a}n", taken),
      ("a nn", taken),
      ("\u{202e}nna", redirected),
      ("\u{2800}", unreadable),
      ("\u{3164}", unreadable),
      ("\u{301}\u{345}", unreadable),
    ]
    for (name, reason) in refusals {
      expect bo.refusal(bo.renaming(name)) == reason
      expect admin.send(Server.people.invite(name, "other@example.com", :interviewer)) fails e
        and e.message == reason
    }
  })
}

test "a name with other letters, accents or digits is free, in any script" with scenarios {
  play(() => {
    (_, bo) = (member("ann"), member("bo"))
    for name in ["Ann B.", "Änn", "ann 2", "Zoë O'Neil-Ng", "李明", "שרה", "علی\u{200c}رضا", "7"] {
      _ = bo.send(bo.renaming(name))
      expect bo.preferences().name == name
    }
  })
}

test "just the characters that Unicode lists as setting the direction are refused for it" {
  bounds = unicode.property_ranges("Bidi_Control") else panic("no such property")
  for code in 0..=0xffff {
    letter = Char.of(code) else continue
    expect sets_direction(letter) == bounds.chunks(2).any(range => range[0] <= code <= range[1])
  }
}
