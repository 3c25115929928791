// Scorecards and panels show only a name, so nobody may take a current colleague's, or one that
// could be drawn like it.
import calls
import unicode
import ../share/profile { PersonName }
import ./state { State }

// ## Which names are the same

// Two names are the same if their keys are. A key keeps just the letters, accents and digits.
pub fn comparison_key(name: Str) -> Text {
  var kept = ""
  for letter in name.chars {
    if not is_legible(letter) { continue }

    // This gives a letter's plain form, which may have punctuation, as "ŀ" does.
    for part in unicode.nfkd("{letter}").chars {
      if is_legible(part) { kept.push_char(part) }
    }
  }

  unicode.name_key(kept)
}

// Whether it's a letter, an accent or a digit that shows.
fn is_legible(letter: Char) -> Bool {
  // These three are blank, though Unicode doesn't call them ignorable.
  if letter is '\u{13441}' | '\u{13442}' | '\u{16fe4}' { return false }
  if unicode.is_default_ignorable(letter) { return false }
  unicode.is_word_char(letter) or unicode.category(letter) is :other_number
}

// ## Which names may be taken

// Refuses a name, with the reason. Anyone may keep the name that they have.
pub fn check_name(db: State, person_id: Str, name: Str) {
  if db.colleagues.get(person_id) is some(it) and not it.has_left and it.name == name { return }
  if name.chars.any(letter => sets_direction(letter)) {
    fail calls.invalid(
      "That name has an invisible character that sets the direction of text. Type it afresh.",
      field: "name",
    )
  }

  if not name.chars.any(it => is_legible(it) and unicode.mark_category(it) is none) {
    fail calls.invalid("A name needs a letter or a digit.", field: "name")
  }

  if is_taken(db, person_id, name) {
    fail calls.invalid("A colleague has that name. Add an initial or a team.", field: "name")
  }
}

// These are Unicode's Bidi_Control characters.
fn sets_direction(letter: Char) -> Bool {
  letter is '\u{61c}' | '\u{200e}' | '\u{200f}' | '\u{202a}'..='\u{202e}' | '\u{2066}'..='\u{2069}'
}

// For someone who isn't there to choose another name. If theirs is taken, this adds a number.
pub fn free_name(db: State, person_id: Str, wanted: PersonName) -> PersonName {
  claim not is_taken(db, person_id, result)

  var name = copy wanted, number = 1
  while is_taken(db, person_id, name) {
    number += 1
    name = "{wanted.first_bytes(90)} ({number})"  // A name has room for 100 characters.
  }

  name
}

fn is_taken(db: State, person_id: Str, name: Str) -> Bool {
  wanted = comparison_key(name)
  db.colleagues.all().to_list().any(((id, other)) => {
    id != person_id and not other.has_left and comparison_key(other.name) == wanted
  })
}
