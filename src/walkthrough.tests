// Follows the steps under "Try it" in README.md, so change them together.
import test_tabs { BrowserTab, css, open_tab, wait }
import server/scenarios { checkpoint }
import ./account { mailed_code, sign_in_by_form }
import ./main { play }
import ./team { pick_judge }

with scenarios, test_tabs

fn click_each(tab: BrowserTab, labels: [Str]) {
  for label in labels { tab.click(label) }
}

fn join_and_open_kim(name: Str, code: Str) -> BrowserTab {
  tab = open_tab("/reset#{code}", browser: "private")
  tab.type("Password", "8-letter")
  click_each(tab, ["Set password", "Sign in with it"])
  sign_in_by_form(tab, name, "8-letter")
  click_each(tab, ["Engineer", "Kim"])
  tab
}

test "README.md's steps lead from an invitation to an offer" {
  play(() => {
    (own, invited_at) = (open_tab("/"), checkpoint())
    sign_in_by_form(own, "admin", "a-password")
    own.click(css("nav a", text: "People"))
    for name in ["Ann", "Bo"] {
      own.click("Invite a colleague")
      own.type("Their name", name)
      own.type("Their email", "{name.lower_ascii()}@example.com")
      own.click("Invite")
    }

    (anns_code, bos_code) = (mailed_code("ann", invited_at), mailed_code("bo", invited_at))
    click_each(own, ["Hiring", "Open a job"])
    own.type("Title", "Engineer")
    own.type("Skill 1", "Coding")
    pick_judge(own, 1, "Ann")
    own.click("Add a skill")
    own.type("Skill 2", "Design")
    for name in ["Ann", "Bo"] { pick_judge(own, 2, name) }
    click_each(own, ["Open the job", "Add a candidate"])
    own.type("Name", "Kim")
    own.click("Add")
    expect own.texts(css(".standing")) == ["Untested", "Untested"]
    expect own.is_disabled("Make an offer")

    anns = join_and_open_kim("ann", anns_code)
    click_each(anns, ["Write your scorecard", "Coding: Pass", "File scorecard", "File them"])
    anns.click("Sign out")
    wait(5s)
    expect own.texts(css(".standing")) == ["Passed", "Untested"]
    expect own.texts(css(".suggested .name, .suggested p")) == ["Bo", "Design"]
    own.click("Ask this panel")

    bos = join_and_open_kim("bo", bos_code)
    expect bos.is_visible("Marks are sealed")
    click_each(bos, ["Write your scorecard", "Design: Pass", "File scorecard", "File them"])
    own.reload()
    click_each(own, ["Make an offer", "Confirm"])
    expect own.texts(css(".stage")) == ["Offer made"] and own.is_visible("0 openings left")
  })
}
