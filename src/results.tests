import test_tabs { css }
import server/scenarios { becomes_true }
import ./main { play }
import ./team { filing, hiring_team, two_skills }

with scenarios

test "a candidate's page shows where each skill stands, and who marked it" with test_tabs {
  play(() => {
    team = hiring_team()
    kim = team.add_candidate("Kim")
    team.ann.send(filing(kim, "+Coding -Design"))
    team.bo.send(filing(kim, "-Coding +Writing"))
    team.bo.send(filing(kim, "+Design"))

    tab = team.mia.open_tab("/candidates/{kim}")
    expect tab.is_visible("2 of 3 judged")
    expect tab.texts(css(".skill-results h3, .standing"))
      == ["Coding", "Disputed 1–1", "Design", "Passed", "Writing", "Untested"]
    expect tab.texts(css(".mark .name, .mark .verdict")).join(" ")
      == "ann Pass bo Fail ann Fail bo Pass bo Pass"
    expect tab.texts(css(".mark small")).map(note => Text(note[..8]))
      == ["Advisory", "Added la", "Advisory"]
    expect tab.texts(css(".scorecard .name")) == ["ann", "bo", "bo"]
  })
}

test "the standings follow the job's skills and who is qualified for them" with test_tabs {
  play(() => {
    team = hiring_team()
    kim = team.add_candidate("Kim")
    team.ann.send(filing(kim, "+Coding -Design +Writing"))
    tab = team.ann.open_tab("/candidates/{kim}")
    expect tab.texts(css(".standing")) == ["Passed", "Untested", "Passed"]

    team.edit_job(job => {
      job.skills[0].judge_ids = [team.bo.id]
      job.skills[1].judge_ids = [team.ann.id]
      job.skills[2].name = "Speaking"
    })

    expect becomes_true(
      15s,
      () => tab.texts(css(".standing")) == ["Untested", "Failed", "Untested"],
    )
  })
}

// ## Marks that are made after reading the others

const echo_warning = "You can already see a qualified colleague's mark for this, so yours would be advisory, and won't count."

test "someone who has read a tie is warned, and their mark doesn't break it" with test_tabs {
  play(() => {
    team = hiring_team(two_skills)
    kim = team.add_tie_for_cy()
    team.cy.send(filing(kim, "+Design"))
    cys = team.cy.open_tab("/candidates/{kim}/scorecard")
    expect cys.is_visible(echo_warning)
    cys.click("Coding: Pass")
    cys.click("File scorecard")
    cys.click("File them")

    tab = team.mia.open_tab("/candidates/{kim}")
    expect tab.texts(css(".standing")) == ["Disputed 1–1", "Passed"]
    expect tab.texts(css(".advisory .name, .advisory small")) == [
      "cy",
      "Advisory: added when they could see a qualified colleague's mark for this skill, so it isn't counted.",
      "cy",
      "Advisory: not qualified for this skill, so it isn't counted.",
    ]

    tab.visit("/jobs/{team.job}")
    expect tab.attribute(css(".piece-disputed"), "aria-label") == "Coding: Disputed 1–1"
  })
}

test "a first scorecard breaks a tie, and gives no warning" with test_tabs {
  play(() => {
    team = hiring_team(two_skills)
    kim = team.add_tie_for_cy()
    tab = team.cy.open_tab("/candidates/{kim}/scorecard")
    tab.click("Coding: Pass")
    expect not tab.is_visible(echo_warning)
    tab.click("File scorecard")
    tab.click("File them")
    expect tab.texts(css(".standing")) == ["Passed 2–1", "Passed"]
  })
}

test "a skill's earliest qualified mark counts, even on a second scorecard" with test_tabs {
  play(() => {
    team = hiring_team(two_skills)
    kim = team.add_candidate("Kim")
    for verdicts in ["+Coding", "-Design"] { team.ann.send(filing(kim, verdicts)) }
    tab = team.mia.open_tab("/candidates/{kim}")
    expect tab.texts(css(".standing")) == ["Passed", "Failed"]
      and not tab.is_disabled("Make an offer")

    team.di.send(filing(kim, "+Design"))
    tab.reload()
    expect tab.texts(css(".standing")) == ["Passed", "Disputed 1–1"]
    expect tab.texts(css(".mark small")) == ["Added later, when they could see the other marks."]
  })
}

test "a second scorecard that's being written warns once a colleague gets there first"
    with test_tabs {
  play(() => {
    team = hiring_team(two_skills)
    kim = team.add_candidate("Kim")
    team.ann.send(filing(kim, "+Coding"))
    tab = team.ann.open_tab("/candidates/{kim}/scorecard")
    tab.click("Design: Fail")
    tab.type("Evidence for Design", "No plan for failures.")
    expect not tab.is_visible(echo_warning)

    team.di.send(filing(kim, "+Design"))
    expect becomes_true(15s, () => tab.is_visible(echo_warning))
    tab.click("File scorecard")
    tab.click("File them")
    expect tab.texts(css(".advisory p")) == ["No plan for failures."]
  })
}
