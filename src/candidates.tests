import test_tabs { css }
import server/scenarios { wait }
import ./main { play }
import ./team { hiring_team, member }

with scenarios

test "only the job's manager adds or edits a candidate, and only its team sees one" {
  play(() => {
    team = hiring_team()
    (kim, outsider) = (team.add_candidate("Kim"), member("oz", :admin))
    adding = Server.candidates.add(team.job, Profile { name: "Lee" })
    editing = Server.candidates.update(kim, Edit.of(Profile { name: "Kim" }, Profile { name: "K" }))
    expect team.ann.refusal(adding) == "Only this job's hiring manager can do that."
    expect team.ann.refusal(editing) == "Only this job's hiring manager can do that."
    expect team.ann.send(Server.candidates.one(kim)).profile.name == "Kim"
    expect outsider.send(adding) fails e and e.kind is :not_found
    expect outsider.send(Server.candidates.one(kim)) fails e
      and e.message == outsider.refusal(Server.candidates.one("no-such-id"))
  })
}

test "a manager adds a candidate on a poor connection, and corrects their name" with test_tabs {
  play(() => {
    team = hiring_team()
    tab = team.mia.open_tab("/jobs/{team.job}")
    tab.click("Add a candidate")
    tab.type("Name", "Kim")
    tab.type("Link to a résumé or portfolio", "javascript:alert(1)")
    tab.click("Add")
    expect tab.is_visible("Enter a link that begins with https://.")
    tab.type("Link to a résumé or portfolio", "https://example.com/kim")
    tab.set_network(:lost_reply(1))
    tab.click("Add")
    wait(45s)
    expect tab.attribute("Résumé", "href") == "https://example.com/kim"

    tab.click("Edit profile")
    tab.type("Name", "Kim Park")
    tab.click("Save")
    expect tab.texts(css("h1")) == ["Kim Park"]
  })
}

// ## Links

const link_field = "Link to a résumé or portfolio"

table refusal_of(link: Str) -> Str {
  "https://user:pw@x.example/cv" => "A link can't have a user name or a password in it."
  `https://x.example/a\b`        => "A link can't have a backslash in it."
  "https://x.example/a\u{1}b"    => "A link can't have a control character, such as a tab, in it."
  else                           => "That link doesn't name a valid site."
}

test "a link that would have no button is refused, with the reason" {
  play(() => {
    team = hiring_team()
    kim = team.add_candidate("Kim")
    link = each(
      "https://user:pw@x.example/cv",
      `https://x.example/a\b`,
      "https://x.example/a\u{1}b",
      "https://",
      "https://x.example:99999/a@b",
    )
    linked = Profile { name: "Kim", link }
    editing = Server.candidates.update(kim, Edit.of(Profile { name: "Kim" }, linked))
    expect team.mia.refusal(Server.candidates.add(team.job, linked)) == refusal_of(link)
    expect team.mia.refusal(editing) == refusal_of(link)
  })
}

test "both forms say why a link is refused, and one that's saved has its button" with test_tabs {
  play(() => {
    team = hiring_team()
    (address, opener, save) = if each(true, false) {
      ("/jobs/{team.job}", "Add a candidate", "Add")
    } else {
      ("/candidates/{team.add_candidate("Kim")}", "Edit profile", "Save")
    }

    tab = team.mia.open_tab(address)
    tab.click(opener)
    tab.type("Name", "Kim")
    for link in ["https://user:pw@x.example/cv", `https://x.example/a\b`] {
      tab.type(link_field, link)
      tab.click(save)
      expect tab.texts(css(".field-error")) == [refusal_of(link)]
    }

    tab.type(link_field, "https://")
    tab.click(save)
    expect tab.count(css(".field-error")) == 1
    tab.type(link_field, "https://x.example/")
    tab.paste(link_field, "a".repeat(1_000))
    tab.click(save)
    expect tab.texts(css(".field-error")) == ["That link is too long. Keep it to 1,000 bytes."]

    good = each("https://x.example/cv?id=1#top", "http://x.example/my cv.pdf", "")
    tab.type(link_field, good)
    tab.click(save)
    anns = team.ann.open_tab(tab.address())
    expect anns.texts(css("h1")) == ["Kim"] and anns.is_visible("Résumé") == not good.is_empty()
    if not good.is_empty() {
      expect anns.attribute("Résumé", "href") == good.replace(" ", "%20")
    }
  })
}
