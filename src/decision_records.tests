import test_tabs { BrowserTab, css }
import server/scenarios { kill, start }
import ../share/stage { Stage }
import ./closing
import ./decisions
import ./main { play }
import ./team { filing, giving, hiring_team, member, two_skills }

with scenarios

// The records on a candidate's page, newest first, each after the name of its decision.
fn history(tab: BrowserTab) -> Text {
  tab.texts(css(".history strong, .record h3, .record .standing, .recorded-mark > span")).join("|")
}

fn warnings(tab: BrowserTab) -> List<Text> { tab.texts(css(".decision .alert")) }

const design_by_ann = "Design|Passed|ann|Pass|Counted"

test "a skill that's dropped for an offer and put back leaves a trace" with test_tabs {
  play(() => {
    team = hiring_team(two_skills)
    (kim, skills) = (team.add_candidate("Kim"), team.details().skills)
    team.ann.send(filing(kim, "+Coding"))
    team.edit_job(job => job.skills.truncate(1))
    team.mia.send(team.deciding(kim, :offered))
    team.edit_job(job => { job.skills = skills })

    tab = team.mia.open_tab("/candidates/{kim}")
    added = "Design has been added since the offer, and is untested."
    expect warnings(tab) == [added]
    tab.click("They accepted")
    expect tab.texts(css("dialog .alert")) == [added]
    tab.click("Confirm")
    expect tab.texts(css(".stage")) == ["Hired"] and warnings(tab) == [added]
    expect history(tab) == "Hired|Offer made|Coding|Passed|ann|Pass|Counted"
  })
}

test "a Fail whose author is taken off its skill for an offer leaves a trace" with test_tabs {
  play(() => {
    team = hiring_team(two_skills)
    kim = team.add_candidate("Kim", ann: "+Coding +Design")
    team.bo.send(filing(kim, "-Coding"))
    team.edit_job(job => job.skills[0].judge_ids.retain(id => id != team.bo.id))
    team.mia.send(team.deciding(kim, :offered))
    team.edit_job(job => job.skills[0].judge_ids.push(team.bo.id))
    if each(false, true) {
      kill()
      start([])
    }

    tab = team.mia.open_tab("/candidates/{kim}")
    first: Text = "Offer made|Coding|Passed|ann|Pass|Counted|bo|Fail|Not counted|{design_by_ann}"
    expect history(tab) == first
    expect warnings(tab) == [
      "Coding is now “Disputed 1–1”, with 1 pass and 1 failure. At the offer it had 1 pass and 0 failures.",
    ]
    for judge in [team.ann, team.bo] {
      expect judge.open_tab("/candidates/{kim}").count(css(".record, .alert")) == 0
      expect judge.send(Server.decisions.options(kim)) is none
    }

    for step in ["Take back the offer", "Confirm", "Make an offer", "Confirm"] { tab.click(step) }
    second: Text = "Offer made|Coding|Disputed 1–1|ann|Pass|Counted|bo|Fail|Counted|{design_by_ann}"
    expect history(tab) == "{second}|Interviews reopened|{first}" and warnings(tab).is_empty()
  })
}

test "a decline's record has its advisory marks, and goes when the candidate is erased"
    with test_tabs {
  play(() => {
    team = hiring_team(two_skills)
    kim = team.add_candidate("Kim", ann: "+Coding +Design")
    for verdicts in ["+Design", "-coding"] { team.bo.send(filing(kim, verdicts)) }
    team.mia.send(team.deciding(kim, :declined))
    team.mia.send(team.deciding(kim, :interviewing))
    team.cy.send(filing(kim, "-Coding"))
    team.edit_job(job => { job.skills[1].name = "Golf" })
    team.mia.send(team.deciding(kim, :withdrawn))

    expect history(team.mia.open_tab("/candidates/{kim}"))
      == "Withdrawn|Interviews reopened|Declined|Coding|Passed|ann|Pass|Counted|bo|Fail|Not counted|{design_by_ann}|bo|Pass|Not counted"

    expect scenarios.stored_rows().any(row => row.value.contains("is_counted"))
    team.mia.send(Server.closing.erase_candidate(kim))
    expect not scenarios.stored_rows().any(row => row.value.contains("is_counted"))
  })
}

test "the records go with the job when it's handed over" with test_tabs {
  play(() => {
    (team, admin, max) = (hiring_team(two_skills), member("oz", :admin), member("max", :manager))
    kim = team.add_candidate("Kim", ann: "+Coding +Design")
    team.mia.send(team.deciding(kim, :offered))
    admin.send(giving(admin, max))
    expect history(max.open_tab("/candidates/{kim}"))
      == "Offer made|Coding|Passed|ann|Pass|Counted|{design_by_ann}"
    for other in [team.mia, admin] {
      expect other.send(Server.decisions.options(kim)) fails e and e.kind is :not_found
    }
  })
}

test "a change that leaves the skills and their counts as they were brings no warning"
    with test_tabs {
  play(() => {
    team = hiring_team(two_skills)
    kim = team.add_candidate("Kim", ann: "+Coding +Design")
    team.bo.send(filing(kim, "+Coding"))
    team.mia.send(team.deciding(kim, :offered))
    match each(0..4) {
      0 => team.edit_job(job => { job.skills[0].name = "coding" })
      1 => team.edit_job(job => job.skills.reverse())
      2 => team.edit_job(job => { job.skills[0].id = 9 })
      else => team.edit_job(job => job.skills[0].judge_ids.push(team.di.id))
    }

    tab = team.mia.open_tab("/candidates/{kim}")
    expect warnings(tab).is_empty() and tab.texts(css(".record h3")) == ["Coding", "Design"]
  })
}

test "each kind of difference is warned of, for as long as the offer is held" with test_tabs {
  play(() => {
    team = hiring_team(two_skills)
    kim = team.add_candidate("Kim", ann: "+Coding +Design")
    team.bo.send(filing(kim, "+Coding"))
    team.mia.send(team.deciding(kim, :offered))
    team.edit_job(job => {
      job.skills[0].judge_ids = [team.ann.id]
      job.skills[1].name = "Golf"
    })

    tab = team.mia.open_tab("/candidates/{kim}")
    expect warnings(tab) == [
      "Coding is now “Passed”, with 1 pass and 0 failures. At the offer it had 2 passes and 0 failures.",
      "Golf has been added since the offer, and is untested.",
      "Design has been dropped since the offer, and is no longer required.",
    ]

    tab.click(each("Take back the offer", "They turned it down"))
    tab.click("Confirm")
    expect warnings(tab).is_empty()
  })
}

test "a decline brings no warning, even after an earlier offer" {
  play(() => {
    team = hiring_team(two_skills)
    kim = team.add_candidate("Kim", ann: "+Coding +Design")
    for next in [Stage.offered, :interviewing, :declined] {
      team.mia.send(team.deciding(kim, next))
    }

    team.edit_job(job => job.skills.truncate(1))
    expect team.options(kim).since_offer.is_empty()
  })
}
