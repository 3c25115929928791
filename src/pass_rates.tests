import calls { Seen }
import test_tabs { BrowserTab, css, wait }
import server/scenarios { kill, start }
import ../share/job_details { JobDetails, Skill }
import ../share/profile { Profile }
import ./account { signed_in }
import ./closing
import ./main { play }
import ./team { Member, Team, filing, hiring_team }
import ./opt_outs
import ./people
import ./jobs
import ./candidates

with scenarios

// Each skill with its total, and then each of its interviewers with their figure.
fn figures(tab: BrowserTab) -> List<Text> {
  List.filled_by(tab.count(css(".job-skills > li")), at => {
    tab.texts(css(".job-skills > li:nth-child({at + 1}) :is(strong, .name, .pass-rate)")).join(", ")
  })
}

fn skills_tab(reader: Member, job: Str) -> BrowserTab { reader.open_tab("/jobs/{job}?tab=skills") }
fn seen_by(reader: Member, team: Team) -> List<Text> { figures(skills_tab(reader, team.job)) }

fn team_with_marks() -> Team {
  team = hiring_team("Coding: ann bo, Design: ann cy")
  _ = team.add_candidate("Kim", ann: "+Coding +Design", bo: "-Coding")
  _ = team.add_candidate("Lee", ann: "+Coding -Design", bo: "+Coding")
  _ = team.add_candidate("Pat", ann: "-Coding", bo: "-Coding")
  team
}

// The figures for those marks.
const coding = "Coding, Team: passed 3 of 6, ann, Passed 2 of 3, bo, Passed 1 of 3"
const design = "Design, Team: passed 1 of 2, ann, Passed 1 of 2, cy"

test "each skill shows how often its interviewers, and the team, pass people" with test_tabs {
  play(() => {
    team = team_with_marks()
    for reader in [team.mia, team.ann, team.bo] { expect seen_by(reader, team) == [coding, design] }
    expect team.di.send(Server.pass_rates.of(team.job)) fails e and e.kind is :not_found
  })
}

test "an interviewer's figures leave out the candidates whom they haven't filed for"
    with test_tabs {
  play(() => {
    team = team_with_marks()
    (kim, lee) = (team.candidate_id("Kim"), team.candidate_id("Lee"))
    note = "These figures cover only the candidates for whom you've filed a scorecard."
    expect not skills_tab(team.mia, team.job).is_visible(note)

    tab = skills_tab(team.cy, team.job)
    expect figures(tab) == ["Coding, ann, bo", "Design, ann, cy"] and tab.is_visible(note)

    // Neither standing aside nor the end of the interviews opens anyone's marks.
    team.cy.send(Server.opt_outs.stand_aside(kim, ""))
    team.mia.send(team.deciding(kim, :offered))
    team.cy.send(filing(lee, "+Design"))
    expect seen_by(team.cy, team) == [
      "Coding, Team: passed 2 of 2, ann, Passed 1 of 1, bo, Passed 1 of 1",
      "Design, Team: passed 1 of 2, ann, Passed 0 of 1, cy, Passed 1 of 1",
    ]
  })
}

test "an advisory mark is in no figure, and a later one that counts is" with test_tabs {
  play(() => {
    team = team_with_marks()
    (kim, lee, pat) = (team.candidate_id("Kim"), team.candidate_id("Lee"), team.candidate_id("Pat"))
    team.bo.send(filing(kim, "+Design"))
    team.cy.send(filing(lee, "+Coding"))
    team.cy.send(filing(lee, "+Design"))
    expect seen_by(team.mia, team) == [coding, design]

    team.cy.send(filing(kim, "-Design"))
    expect seen_by(team.mia, team)
      == [coding, "Design, Team: passed 1 of 3, ann, Passed 1 of 2, cy, Passed 0 of 1"]

    team.ann.send(filing(pat, "+Design"))
    expect seen_by(team.mia, team)
      == [coding, "Design, Team: passed 2 of 4, ann, Passed 2 of 3, cy, Passed 0 of 1"]
  })
}

test "the total follows who is qualified, and keeps the marks of someone who left" with test_tabs {
  play(() => {
    team = team_with_marks()
    team.edit_job(job => job.skills[0].judge_ids.retain(id => id != team.bo.id))
    expect seen_by(team.mia, team) == ["Coding, Team: passed 2 of 3, ann, Passed 2 of 3", design]
    team.edit_job(job => job.skills[0].judge_ids.push(team.bo.id))
    expect seen_by(team.mia, team) == [coding, design]
    signed_in("admin").send(Server.people.set_disabled(team.bo.id, true))
    expect seen_by(team.mia, team) == ["Coding, Team: passed 3 of 6, ann, Passed 2 of 3", design]
  })
}

test "figures belong to a skill's name" with test_tabs {
  play(() => {
    team = team_with_marks()
    team.edit_job(job => { job.skills[0].name = "CODING" })
    expect seen_by(team.mia, team) == [coding.replace("Coding", "CODING"), design]
    team.edit_job(job => { job.skills[0].name = "Programming" })
    expect seen_by(team.mia, team) == ["Programming, ann, bo", design]
    team.edit_job(job => { job.skills[0].name = "Coding" })
    expect seen_by(team.mia, team) == [coding, design]
    team.edit_job(job => job.skills.reverse())
    expect seen_by(team.mia, team) == [design, coding]
  })
}

test "figures outlast decisions, closing and a restart, but not erasing" with test_tabs {
  play(() => {
    team = team_with_marks()
    (kim, lee, pat) = (team.candidate_id("Kim"), team.candidate_id("Lee"), team.candidate_id("Pat"))
    team.mia.send(team.deciding(kim, :offered))
    team.mia.send(team.deciding(lee, :declined))
    team.mia.send(team.deciding(pat, :withdrawn))
    expect seen_by(team.mia, team) == [coding, design]

    without_lee: List<Text> = [
      "Coding, Team: passed 1 of 4, ann, Passed 1 of 2, bo, Passed 0 of 2",
      "Design, Team: passed 1 of 1, ann, Passed 1 of 1, cy",
    ]
    team.mia.send(Server.closing.erase_candidate(lee))
    expect seen_by(team.mia, team) == without_lee
    team.mia.send(Server.closing.close_job(team.job, Seen.of([])))
    expect seen_by(team.mia, team) == without_lee
    kill()
    start([])
    expect seen_by(team.mia, team) == without_lee
  })
}

test "each job has its own figures, and an open tab keeps up" with test_tabs {
  play(() => {
    team = team_with_marks()
    pat = team.candidate_id("Pat")
    skills: List<Skill> = [Skill { id: 1, name: "Coding", judge_ids: [team.ann.id] }]
    other = team.mia.send(Server.jobs.open(JobDetails { title: "Tester", skills }))
    expect figures(skills_tab(team.mia, other)) == ["Coding, ann"]
    sam = team.mia.send(Server.candidates.add(other, Profile { name: "Sam" }))
    team.ann.send(filing(sam, "+Coding"))
    expect figures(skills_tab(team.mia, other))
      == ["Coding, Team: passed 1 of 1, ann, Passed 1 of 1"]

    tab = team.mia.open_tab("/jobs/{team.job}")
    tab.click("Skills and interviewers")
    expect figures(tab) == [coding, design]
    team.cy.send(filing(pat, "+Design"))
    wait(5s)
    expect figures(tab)
      == [coding, "Design, Team: passed 2 of 3, ann, Passed 1 of 2, cy, Passed 1 of 1"]
  })
}
