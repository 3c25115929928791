// Which colleagues' names are the same. The rule in rules.stet compares by `as_read` too, so only
// these would notice a mistake in it.

// Goes by Unicode's lists of characters, and not by the functions that the code calls.
fn code_points(property: Str) -> Set<Int> {
  bounds = unicode.property_ranges(property) else panic("no such property")
  var codes = Set<Int>()
  for range in bounds.chunks(2) {
    for code in range[0]..=range[1] { codes.add(code) }
  }

  codes
}

test "a character changes a name just if it's a letter, an accent or a digit that shows" {
  set_time_limit(120s)
  kinds = [code_points("L"), code_points("M"), code_points("N")]
  var invisible = code_points("Default_Ignorable_Code_Point")
  for blank in [0x13441, 0x13442, 0x16fe4] { invisible.add(blank) }

  for code in 0..=0x10ffff {
    added = Char.of(code) else continue
    shows = kinds.any(it => it.has(code)) and not invisible.has(code)
    expect (code, as_read("an{added}n") != as_read("ann")) == (code, shows)
  }
}

test "case, and how a letter is encoded, make no difference" {
  expect as_read("Zoë O'Neil-Ng") == as_read("ZOE\u{308} O´NEIL NG")
  expect as_read("Zoë") == as_read("Zoe\u{34f}\u{308}")
  expect as_read("Việt") == as_read("Vie\u{302}\u{200d}\u{323}t")
  expect as_read("Strauß") == as_read("STRAUSS")
  expect as_read("ann 2") == as_read("ａｎｎ²")
}

test "order, accents and look-alike letters do" {
  expect as_read("ann") != as_read(each("nna", "änn", "\u{430}nn", "an", "annn"))
  expect as_read("änna") != as_read("annä")
  expect as_read("Işık") != as_read("IŞIK")
}
