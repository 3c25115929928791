import test_tabs { BrowserTab, css }
import server/scenarios { anonymous, checkpoint, wait }
import ./account { mailed_code, signed_in }
import ./main { play }
import ./jobs
import ./team { Member, Team, ann_judges_all, asking, filing, hiring_team, member, two_skills }
import ./people { id_of }
import ./reset

with scenarios

fn suggested(tab: BrowserTab) -> List<Text> { tab.texts(css(".suggested .name, .suggested p")) }
fn awaited(tab: BrowserTab) -> List<Text> { tab.texts(css(".awaited .name, .awaited p")) }

fn workloads_seen_by(manager: Member, candidate_id: Str) -> Text {
  shown = manager.send(Server.follow_ups.plan(candidate_id)) else return "no plan"
  shown.askable.map(it => "{it.name} {it.workload}").join(", ")
}

test "a manager asks the suggested panel, whose scorecards settle what was open" with test_tabs {
  play(() => {
    team = hiring_team()
    kim = team.add_candidate("Kim")
    team.ann.send(filing(kim, "+Coding"))
    team.bo.send(filing(kim, "-Coding"))
    expect team.ann.send(Server.follow_ups.plan(kim)) is none

    tab = team.mia.open_tab("/candidates/{kim}")
    expect suggested(tab) == ["cy", "Coding and Design", "di", "Writing"]
    tab.type("Scorecards due (optional)", "2027-02-26")
    tab.click("Ask this panel")
    expect tab.is_visible("That date has already passed.")
    tab.type("Scorecards due (optional)", "2027-03-04")
    tab.click("Ask this panel")
    expect awaited(tab) == ["cy", "Coding and Design", "di", "Writing"]
      and suggested(tab).is_empty()

    cys_tab = team.cy.open_tab("/candidates/{kim}")
    expect cys_tab.is_visible("Please test Coding and Design.") and cys_tab.is_visible("Due Mar 4")

    // Cy skips Design, so it needs someone again.
    team.cy.send(filing(kim, "+Coding"))
    tab.reload()
    expect awaited(tab) == ["di", "Writing"] and suggested(tab) == ["bo", "Design"]
    expect tab.is_visible("Can see the other marks · 0 interviews to do")
    team.bo.send(filing(kim, "-Design"))
    team.di.send(filing(kim, "+Writing"))
    tab.reload()
    expect tab.is_visible("Nothing is untested or disputed.")
  })
}

test "a panel goes by who has the fewest interviews to do" with test_tabs {
  play(() => {
    team = hiring_team()
    (kim, lee, max) =
      (team.add_candidate("Kim"), team.add_candidate("Lee"), team.add_candidate("Max"))
    for id in [lee, max] { team.mia.send(asking(id, team.bo, "Design")) }
    team.mia.send(asking(lee, team.cy, "Coding"))
    team.ann.send(filing(kim, "+Coding +Writing"))

    tab = team.mia.open_tab("/candidates/{kim}")
    expect suggested(tab) == ["cy", "Design"]
    expect tab.is_visible("Hasn't seen the marks · 1 interview to do")
  })
}

test "a workload counts other managers' jobs, apart from those that its reader interviews for" {
  play(() => {
    team = hiring_team()
    (kim, lee, pat) =
      (team.add_candidate("Kim"), team.add_candidate("Lee"), team.make_cy_a_manager())
    for id in [kim, lee] { team.mia.send(asking(id, team.bo, "Design")) }
    team.cy.send(asking(pat, team.bo, "Sauces"))

    expect workloads_seen_by(team.mia, kim) == "ann 0, bo 3, cy 0, di 0"
    expect workloads_seen_by(team.cy, pat) == "bo 1, di 0"
  })
}

test "a manager is told when nobody is left to break a tie" with test_tabs {
  play(() => {
    team = hiring_team()
    kim = team.judged_candidate("Kim")
    team.cy.send(filing(kim, "-Design"))
    tab = team.mia.open_tab("/candidates/{kim}")
    expect tab.has_text(css(".alert"), "Nobody is available to judge Design.")
      and suggested(tab).is_empty()
  })
}

test "a tie has nobody to judge it once its last interviewer has read the marks" with test_tabs {
  play(() => {
    team = hiring_team(two_skills)
    kim = team.add_tie_for_cy()
    team.cy.send(filing(kim, "+Design"))
    tab = team.mia.open_tab("/candidates/{kim}")
    expect tab.has_text(css(".alert"), "Nobody is available to judge Coding.")
    expect suggested(tab).is_empty() and awaited(tab).is_empty()
    expect team.mia.refusal(asking(kim, team.cy, "Coding"))
      == "cy can see a qualified mark for Coding, so theirs wouldn't count."
    tab.visit("/jobs/{team.job}")
    expect tab.texts(css(".lane-ready h3")) == ["Kim"]
  })
}

test "a manager picks an interviewer, sees that they're late, and cancels" with test_tabs {
  play(() => {
    team = hiring_team()
    tab = team.mia.open_tab("/candidates/{team.add_candidate("Kim")}")
    tab.click("Choose an interviewer")
    tab.type("Interviewer", "cy")
    tab.click("Coding")
    tab.type("Scorecard due (optional)", "2027-03-01")
    tab.click("Ask")
    expect awaited(tab) == ["cy", "Design"] and tab.is_visible("Due today")
    wait(16h)
    expect tab.is_visible("Overdue: Mar 1")
    tab.click("Cancel the request to cy")
    expect awaited(tab).is_empty()
  })
}

test "a manager is told if the interviewer whom they've picked can no longer be asked"
    with test_tabs {
  play(() => {
    team = hiring_team()
    kim = team.add_candidate("Kim")
    tab = team.mia.open_tab("/candidates/{kim}")
    tab.click("Choose an interviewer")
    tab.type("Interviewer", "di")
    team.di.send(filing(kim, "+Writing"))
    wait(15s)
    expect tab.is_visible("The person you chose can no longer be asked.") and tab.is_disabled("Ask")
    tab.type("Interviewer", "cy")
    tab.click("Ask")
    expect awaited(tab) == ["cy", "Coding and Design"]
  })
}

test "someone who is away or has left isn't suggested, and can't be asked" with test_tabs {
  play(() => {
    team = hiring_team()
    kim = team.add_candidate("Kim")
    team.ann.send(filing(kim, "+Coding +Writing"))
    tab = team.mia.open_tab("/candidates/{kim}")
    expect suggested(tab) == ["bo", "Design"]

    if each(true, false) {
      bos_tab = team.bo.open_tab("/account")
      bos_tab.click("I'm away")
      bos_tab.click("Save")
    } else {
      tab.click("Ask this panel")
      signed_in("admin").send(Server.people.set_disabled(team.bo.id, true))
    }

    tab.reload()
    expect suggested(tab) == ["cy", "Design"] and awaited(tab).is_empty()
    expect team.mia.refusal(asking(kim, team.bo, "Design")) == "bo isn't available."
  })
}

test "someone who hasn't joined is asked, until any manager withdraws their invitation"
    with test_tabs {
  play(() => {
    (team, max, invited_at) = (hiring_team(), member("max", :manager), checkpoint())
    kim = team.add_candidate("Kim")
    team.mia.send(Server.people.invite("ed", "ed@example.com", :interviewer))
    (ed_id, eds_code) = (id_of(team.mia.client, "ed"), mailed_code("ed", invited_at))
    team.edit_job(job => { job.skills[1].judge_ids = [ed_id] })

    (tab, asked_at) = (team.mia.open_tab("/candidates/{kim}"), checkpoint())
    expect suggested(tab) == ["ann", "Coding and Writing", "ed", "Design"]
    tab.click("Ask this panel")
    wait(1m)
    for name in ["ann", "ed"] {
      expect asked_at.outgoing_calls("MAIL {name}@example.com").size == 1
    }

    (office, withdrawn_at) = (max.open_tab("/people"), checkpoint())
    office.click("Change ed@example.com")
    office.click("Withdraw the invitation")
    wait(1m)
    expect awaited(tab) == ["ann", "Coding and Writing"]
    expect tab.has_text(css(".alert"), "Nobody is available to judge Design.")
    expect withdrawn_at.outgoing_calls("MAIL").is_empty()
    expect anonymous().send(Server.reset.set_password(eds_code, "a-password")) fails e
      and e.message == "This link has been used or has expired."
  })
}

// ## Limits

test "a limit on skills spreads a panel out, and it can be asked as it stands" with test_tabs {
  play(() => {
    team = hiring_team(ann_judges_all)
    kim = team.add_candidate("Kim")
    expect team.panel(kim) == "ann Coding Design Writing"
    team.edit_job(job => { job.skill_limit = 1 })
    tab = team.mia.open_tab("/candidates/{kim}")
    expect suggested(tab) == ["ann", "Writing", "bo", "Coding", "cy", "Design"]
    tab.click("Ask this panel")
    expect awaited(tab) == ["ann", "Writing", "bo", "Coding", "cy", "Design"]
  })
}

test "someone at the limit on requests is suggested only where they already have one" {
  play(() => {
    team = hiring_team(ann_judges_all)
    (kim, lee) = (team.add_candidate("Kim"), team.add_candidate("Lee"))
    team.edit_job(job => { job.request_limit = 1 })
    team.mia.send(asking(kim, team.ann, "Writing"))
    expect team.panel(kim) == "ann Coding Design"
    expect team.panel(lee) == "bo Coding, cy Design, held up Writing"

    other = Team { ..team, job: team.mia.send(Server.jobs.open(team.details())) }
    team.mia.send(asking(other.add_candidate("Pat"), team.ann, "Writing"))
    team.ann.send(filing(kim, "+Writing"))
    expect team.panel(lee) == "ann Coding Design Writing"
  })
}

test "a tie that's held up needs a panel, until nobody is left to judge it" with test_tabs {
  play(() => {
    team = hiring_team("Coding: ann bo di, Design: ann cy, Writing: ann")
    team.edit_job(job => { job.skill_limit = 1 })
    kim = team.add_candidate("Kim")
    _ = team.add_candidate("Lee")
    team.bo.send(filing(kim, "+Coding"))
    team.di.send(filing(kim, "-Coding"))
    team.cy.send(filing(kim, "+Design"))
    expect team.panel(kim) == "ann Writing, held up Coding"
    tab = team.mia.open_tab("/candidates/{kim}")
    tab.click("Ask this panel")
    expect awaited(tab) == ["ann", "Writing"] and suggested(tab).is_empty()
    expect tab.has_text(css(".alert"), "Held up by the limits: Coding.")
    tab.visit("/jobs/{team.job}")
    expect tab.texts(css(".lane-needs_panel h3")) == ["Kim", "Lee"]

    team.ann.send(filing(kim, "+Writing"))
    expect team.panel(kim) == "nobody Coding"
    tab.reload()
    expect tab.texts(css(".lane-ready h3")) == ["Kim"]
  })
}

test "a manager may decide while a tie is held up" with test_tabs {
  play(() => {
    team = hiring_team()
    team.edit_job(job => { job.request_limit = 1 })
    kim = team.add_candidate("Kim")
    team.ann.send(filing(kim, "+Coding +Writing"))
    team.bo.send(filing(kim, "-Coding +Design"))
    team.mia.send(asking(team.add_candidate("Lee"), team.cy, "Design"))
    tab = team.mia.open_tab("/candidates/{kim}")
    expect tab.has_text(css(".panel p"), "Held up by the limits: Coding.")
    expect not tab.is_visible("Nothing is untested or disputed.")
    team.mia.send(team.deciding(kim, :offered))
  })
}
