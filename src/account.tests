// Scenes get their users from `signed_in`, and from `invited` in people.tests.
import test_tabs { BrowserTab, open_tab }
import server/scenarios {
  Checkpoint, Reply, TestClient, anonymous, as_user, becomes_true, checkpoint, last_as_reply,
}
import ./main { play }
import ./people { invited }
import ./team { member }

// Returns the code in the newest mail to them, which starts with that or with a link that ends in
// it.
pub fn mailed_code(name: Str, since: Checkpoint) -> Text {
  to_them: Text = "MAIL {name.lower_ascii()}@example.com"
  expect becomes_true(20s, () => not since.outgoing_calls(to_them).is_empty())
  line = copy last_as_reply(since.outgoing_calls(to_them)).body.lines()[0]
  Text(line.cut('#').1 else line)
}

// The settings in `play` add an admin, who is `signed_in("admin")`.
pub fn signed_in(name: Str) -> TestClient {
  signing_in = Server.account.sign_in("{name}@example.com", "a-password")
  as_user(name).with_login(anonymous().post_call(signing_in))
}

pub fn sign_in_by_form(tab: BrowserTab, name: Str, password: Str) {
  tab.type("Email", "{name}@example.com")
  tab.type("Password", password)
  tab.click("Sign in")
}

test "signing in takes the right password, which its owner can change" with scenarios, test_tabs {
  play(() => {
    (_, tab) = (invited("ann"), open_tab("/"))
    sign_in_by_form(tab, "ann", "a-wrong-one")
    expect tab.is_visible("Those details don't match an account.")
    sign_in_by_form(tab, "ann", "a-password")
    tab.visit("/account")
    tab.type("Current password", "a-password")
    tab.type("New password", "another-password")
    tab.click("Change password")
    expect tab.is_visible("Your password has been changed.")
  })
}

test "nobody can go by a colleague's name" with scenarios {
  play(() => {
    (_, bo) = (member("ann"), member("bo"))
    expect bo.send(bo.renaming("Ann ")) fails e and e.message.contains("A colleague has that name.")

    inviting = Server.people.invite("ANN", "other@example.com", :interviewer)
    expect signed_in("admin").send(inviting) fails e
      and e.message.contains("A colleague has that name.")
  })
}

test "a name isn't made new by what a page doesn't show" with scenarios {
  play(() => {
    bo = member("bo")
    signed_in("admin").send(Server.people.invite("Jo Lee", "jo@example.com", :interviewer))
    for name in ["Jo  Lee", "Jo\u{a0}Lee", "Jo\nLee", "Jo Lee\u{200b}", "Jo L\u{ad}ee"] {
      expect bo.send(bo.renaming(name)) fails e and e.message.contains("A colleague has that name.")
    }
  })
}

const taken = "A colleague has that name. Add an initial or a team."
const unreadable = "A name needs a letter or a digit."

const redirected =
  "That name has an invisible character that sets the direction of text. Type it afresh."

test "a name that could pass for a colleague's is refused, in an invitation too" with scenarios {
  play(() => {
    (_, bo, admin) = (member("ann"), member("bo"), signed_in("admin"))
    refusals: [(Str, Str)] = [
      ("ann\u{2800}", taken),
      ("ann\u{1}", taken),
      ("ann.", taken),
      ("an\u{200a}n", taken),
      ("a nn", taken),
      ("\u{202e}nna", redirected),
      ("\u{2800}", unreadable),
      ("\u{3164}", unreadable),
      ("\u{301}\u{345}", unreadable),
    ]
    for (name, reason) in refusals {
      expect bo.refusal(bo.renaming(name)) == reason
      expect admin.send(Server.people.invite(name, "other@example.com", :interviewer)) fails e
        and e.message == reason
    }
  })
}

test "a name with other letters, accents or digits is free, in any script" with scenarios {
  play(() => {
    (_, bo) = (member("ann"), member("bo"))
    for name in ["Ann B.", "Änn", "ann 2", "Zoë O'Neil-Ng", "李明", "שרה", "علی\u{200c}رضا", "7"] {
      _ = bo.send(bo.renaming(name))
      expect bo.preferences().name == name
    }
  })
}

test "just the characters that Unicode lists as setting the direction are refused for it" {
  bounds = unicode.property_ranges("Bidi_Control") else panic("no such property")
  for code in 0..=0xffff {
    letter = Char.of(code) else continue
    expect sets_direction(letter) == bounds.chunks(2).any(range => range[0] <= code <= range[1])
  }
}
