import test_tabs { css }
import server/scenarios { becomes_true }
import ./main { play }
import ./team { filing, hiring_team }

with scenarios

test "a candidate's page shows where each skill stands, and who marked it" with test_tabs {
  play(() => {
    team = hiring_team()
    kim = team.add_candidate("Kim")
    team.ann.send(filing(kim, "+Coding -Design"))
    team.bo.send(filing(kim, "-Coding +Writing"))
    team.bo.send(filing(kim, "+Design"))

    tab = team.mia.open_tab("/candidates/{kim}")
    expect tab.is_visible("2 of 3 judged")
    expect tab.texts(css(".skill-results h3, .standing"))
      == ["Coding", "Disputed 1–1", "Design", "Passed", "Writing", "Untested"]
    expect tab.texts(css(".mark .name, .mark .verdict")).join(" ")
      == "ann Pass bo Fail ann Fail bo Pass bo Pass"
    expect tab.texts(css(".mark small")).map(note => Text(note[..8]))
      == ["Advisory", "Added la", "Advisory"]
    expect tab.texts(css(".scorecard .name")) == ["ann", "bo", "bo"]
  })
}

test "the standings follow the job's skills and who is qualified for them" with test_tabs {
  play(() => {
    team = hiring_team()
    kim = team.add_candidate("Kim")
    team.ann.send(filing(kim, "+Coding -Design +Writing"))
    tab = team.ann.open_tab("/candidates/{kim}")
    expect tab.texts(css(".standing")) == ["Passed", "Untested", "Passed"]

    team.edit_job(job => {
      job.skills[0].judge_ids = [team.bo.id]
      job.skills[1].judge_ids = [team.ann.id]
      job.skills[2].name = "Speaking"
    })

    expect becomes_true(
      15s,
      () => tab.texts(css(".standing")) == ["Untested", "Failed", "Untested"],
    )
  })
}
