import test_tabs { css }
import server/scenarios { wait }
import ./main { play }
import ./team { hiring_team, member }

with scenarios

test "only the job's manager adds or edits a candidate, and only its team sees one" {
  play(() => {
    team = hiring_team()
    (kim, outsider) = (team.add_candidate("Kim"), member("oz", :admin))
    adding = Server.candidates.add(team.job, Profile { name: "Lee" })
    editing = Server.candidates.update(kim, Edit.of(Profile { name: "Kim" }, Profile { name: "K" }))
    expect team.ann.refusal(adding) == "Only this job's hiring manager can do that."
    expect team.ann.refusal(editing) == "Only this job's hiring manager can do that."
    expect team.ann.send(Server.candidates.one(kim)).profile.name == "Kim"
    expect outsider.send(adding) fails e and e.kind is :not_found
    expect outsider.send(Server.candidates.one(kim)) fails e
      and e.message == outsider.refusal(Server.candidates.one("no-such-id"))
  })
}

test "a manager adds a candidate on a poor connection, and corrects their name" with test_tabs {
  play(() => {
    team = hiring_team()
    tab = team.mia.open_tab("/jobs/{team.job}")
    tab.click("Add a candidate")
    tab.type("Name", "Kim")
    tab.type("Link to a résumé or portfolio", "javascript:alert(1)")
    tab.click("Add")
    expect tab.is_visible("Enter a link that begins with https://.")
    tab.type("Link to a résumé or portfolio", "https://example.com/kim")
    tab.set_network(:lost_reply(1))
    tab.click("Add")
    wait(45s)
    expect tab.attribute("Résumé", "href") == "https://example.com/kim"

    tab.click("Edit profile")
    tab.type("Name", "Kim Park")
    tab.click("Save")
    expect tab.texts(css("h1")) == ["Kim Park"]
  })
}
