import tasks
import test_tabs { css }
import server/scenarios { checkpoint, wait }
import ./main { play }
import ./jobs
import ./people
import ./team {
  Member, Team, ann_judges_all, asking, filing, giving, hiring_team, member, two_skills,
}
import ./scorecards
import ./account

with scenarios

fn asked_of(judge: Member, candidate_id: Str) -> Text {
  judge.send(Server.scorecards.my_part(candidate_id))?.request?.skills.join(" ") else "nothing"
}

test "a second request adds to the first" {
  play(() => {
    team = hiring_team()
    kim = team.add_candidate("Kim")
    team.mia.send(asking(kim, team.bo, "Design", due: "2099-12-31"))
    team.mia.send(asking(kim, team.bo, "Coding Design"))
    expect asked_of(team.bo, kim) == "Coding Design" and asked_of(team.cy, kim) == "nothing"
    expect team.bo.send(Server.scorecards.my_part(kim))?.request?.due?.year == 2099
  })
}

test "a request ends when it's answered, canceled or no longer needed" {
  play(() => {
    team = hiring_team()
    (kim, lee) = (team.add_candidate("Kim"), team.add_candidate("Lee"))
    for id in [kim, lee] { team.mia.send(asking(id, team.bo, "Coding Design")) }
    match each(0..3) {
      0 => team.bo.send(filing(kim, "+Coding"))
      1 => team.mia.send(Server.requests.cancel(kim, team.bo.id))
      else => team.mia.send(team.deciding(kim, :withdrawn))
    }

    expect asked_of(team.bo, kim) == "nothing" and asked_of(team.bo, lee) == "Coding Design"
  })
}

test "a request loses the skills that its interviewer may no longer judge" {
  play(() => {
    team = hiring_team()
    kim = team.add_candidate("Kim")
    team.mia.send(asking(kim, team.bo, "Coding Design"))
    team.mia.send(asking(kim, team.cy, "Design"))
    team.edit_job(job => job.skills[1].judge_ids.clear())
    expect asked_of(team.bo, kim) == "Coding" and asked_of(team.cy, kim) == "nothing"
  })
}

test "a request ends once its mark couldn't count, though the mark is still taken" with test_tabs {
  play(() => {
    team = hiring_team(two_skills)
    kim = team.add_candidate("Kim")
    team.ann.send(filing(kim, "+Coding"))
    team.mia.send(asking(kim, team.ann, "Design"))
    team.di.send(filing(kim, "+Design"))
    tab = team.mia.open_tab("/candidates/{kim}")
    expect tab.count(css(".awaited")) == 0
    expect team.ann.open_tab("/").is_visible("You're all caught up.")

    team.ann.send(filing(kim, "-Design"))
    tab.reload()
    expect tab.texts(css(".standing")) == ["Passed", "Passed"]
    team.edit_job(job => { job.skills[1].judge_ids = [team.ann.id] })
    tab.reload()
    expect tab.texts(css(".standing")) == ["Passed", "Failed"]
  })
}

test "a skill leaves only the requests of those who can see its mark, and doesn't come back" {
  play(() => {
    team = hiring_team()
    kim = team.add_candidate("Kim")
    team.bo.send(filing(kim, "+Writing"))
    team.di.send(filing(kim, "+Coding"))  // Di isn't qualified for it yet.
    for judge in [team.bo, team.cy] { team.mia.send(asking(kim, judge, "Coding Design")) }
    if each(true, false) {
      team.ann.send(filing(kim, "+Coding +Design"))
    } else {
      team.edit_job(job => job.skills[0].judge_ids.push(team.di.id))
    }

    expect asked_of(team.bo, kim) == "Design" and asked_of(team.cy, kim) == "Coding Design"
    team.edit_job(job => { job.skills[0].judge_ids = [team.bo.id, team.cy.id] })
    expect asked_of(team.bo, kim) == "Design"
  })
}

test "a request that races with a colleague's mark is either refused or ended" {
  play(() => {
    team = hiring_team(two_skills)
    kim = team.add_candidate("Kim")
    team.ann.send(filing(kim, "+Coding"))
    racers = [(team.mia, asking(kim, team.ann, "Design")), (team.di, filing(kim, "+Design"))]
    simulate(only: [], () => {
      refusals = tasks.map_index(2, at => racers[at].0.refusal(racers[at].1))
      expect refusals[1] == ""
    })

    expect asked_of(team.ann, kim) == "nothing"
  })
}

test "a request that makes no sense is refused, with the reason" {
  play(() => {
    team = hiring_team()
    (kim, mia) = (team.add_candidate("Kim"), team.mia)
    team.ann.send(filing(kim, "+Coding"))
    expect mia.refusal(asking(kim, team.ann, "")) == "Choose at least one skill to test."
    expect mia.refusal(asking(kim, team.ann, "Design")) == "ann isn't qualified to judge Design."
    expect mia.refusal(asking(kim, team.ann, "Coding")) == "ann has already marked Coding."
    expect mia.refusal(asking(kim, team.bo, "Coding", due: "2027-02-27"))
      == "That date has already passed."

    not_yours = "Only this job's hiring manager can do that."
    expect team.ann.refusal(asking(kim, team.bo, "Coding")) == not_yours
    expect team.ann.refusal(Server.requests.cancel(kim, team.bo.id)) == not_yours

    mia.send(team.deciding(kim, :withdrawn))
    expect mia.refusal(asking(kim, team.bo, "Coding")) == "Interviews with Kim have ended."
  })
}

// A scene starts at 09:00 UTC on March 1.
test "a due date is taken until it has passed everywhere, and so is a late scorecard"
    with test_tabs {
  play(() => {
    team = hiring_team()
    (kim, passed) = (team.add_candidate("Kim"), "That date has already passed.")
    team.mia.send(asking(kim, team.bo, "Coding", due: "2027-02-28"))
    expect team.bo.open_tab("/candidates/{kim}").is_visible("Overdue: Feb 28")
    expect team.mia.refusal(asking(kim, team.bo, "Coding", due: "2027-02-27")) == passed

    wait(5h)
    expect team.mia.refusal(asking(kim, team.cy, "Coding", due: "2027-02-28")) == passed
    team.bo.send(filing(kim, "+Coding"))
    expect team.options(kim).basis.tallies[0].label() == "Passed"
  })
}

test "an interviewer is mailed a link once, with nothing about the candidate" {
  play(() => {
    team = hiring_team()
    (kim, since) = (team.add_candidate("Kim"), checkpoint())
    for _ in 0..2 { team.mia.send(asking(kim, team.bo, "Design")) }
    wait(1m)

    [sent] = since.outgoing_calls("MAIL bo@example.com") else panic("expected one mail")
    expect sent.body.contains("https://app.example/candidates/{kim}")
    expect not sent.body.contains("Kim") and not sent.body.contains("Design")
  })
}

// ## Limits

const over_one_skill = "That would take ann over this job's limit of 1 skill in one request."
const over_one_request = "That would take ann over this job's limit of 1 open request."

test "asking for too many skills is refused whole, though any number can be filed" {
  play(() => {
    team = hiring_team(ann_judges_all)
    kim = team.add_candidate("Kim")
    team.edit_job(job => { job.skill_limit = 1 })
    since = checkpoint()
    var seats: List<Seat> = [Seat { person_id: team.bo.id, skills: ["Coding"] }]
    for skills in ["Design", "Writing"].chunks(each(1, 2)) {
      seats.push(Seat { person_id: team.ann.id, skills: skills.map(it => Text(it)) })
    }

    expect team.mia.refusal(Server.requests.ask(kim, seats, none)) == over_one_skill
    wait(1m)
    expect asked_of(team.bo, kim) == "nothing" and since.outgoing_calls("MAIL").is_empty()

    team.mia.send(asking(kim, team.ann, "Writing writing"))
    expect team.mia.refusal(asking(kim, team.ann, "Design")) == over_one_skill
    team.ann.send(filing(kim, "+Coding +Design +Writing"))
    expect team.options(kim).basis.tallies.map(it => it.label()) == ["Passed", "Passed", "Passed"]
  })
}

test "the limit on requests counts one job's open requests" {
  play(() => {
    team = hiring_team(ann_judges_all)
    (kim, lee) = (team.add_candidate("Kim"), team.add_candidate("Lee"))
    team.edit_job(job => { job.request_limit = 1 })
    team.mia.send(asking(kim, team.ann, "Writing"))
    team.mia.send(asking(kim, team.ann, "Design"))
    expect team.mia.refusal(asking(lee, team.ann, "Writing")) == over_one_request

    other = Team { ..team, job: team.mia.send(Server.jobs.open(team.details())) }
    team.mia.send(asking(other.add_candidate("Pat"), team.ann, "Writing"))
    team.ann.send(filing(kim, "+Writing"))
    team.mia.send(asking(lee, team.ann, "Writing"))
  })
}

test "of two requests that race for someone's last place, just one is taken" {
  play(() => {
    team = hiring_team(ann_judges_all)
    (kim, lee) = (team.add_candidate("Kim"), team.add_candidate("Lee"))
    team.edit_job(job => { job.request_limit = 1 })
    racers = [asking(kim, team.ann, "Writing"), asking(lee, team.ann, "Writing")]
    simulate(only: [], () => {
      refusals = tasks.map_index(2, at => team.mia.refusal(racers[at]))
      expect refusals.sorted() == ["", over_one_request]
    })

    expect [asked_of(team.ann, kim), asked_of(team.ann, lee)].sorted() == ["Writing", "nothing"]
  })
}

test "lowering the limits leaves requests alone, but they can't grow" {
  play(() => {
    team = hiring_team(ann_judges_all)
    (kim, lee) = (team.add_candidate("Kim"), team.add_candidate("Lee"))
    team.mia.send(asking(kim, team.ann, "Coding Design Writing"))
    team.mia.send(asking(lee, team.ann, "Writing"))
    team.edit_job(job => { (job.skill_limit, job.request_limit) = (1, 1) })
    scenarios.kill()
    scenarios.start([])
    expect asked_of(team.ann, kim) == "Coding Design Writing"
      and asked_of(team.ann, lee) == "Writing"
    expect team.mia.refusal(asking(lee, team.ann, "Design")) == over_one_skill

    // Neither of these adds anything beyond a limit.
    team.mia.send(asking(kim, team.ann, "Design", due: "2027-03-09"))
    team.edit_job(job => { job.skill_limit = 2 })
    team.mia.send(asking(lee, team.ann, "Design"))
  })
}

// ## Going away

test "going away ends someone's requests, and coming back restores none" with test_tabs {
  play(() => {
    team = hiring_team(ann_judges_all)
    (kim, lee) = (team.add_candidate("Kim"), team.add_candidate("Lee"))
    team.mia.send(asking(kim, team.ann, "Coding Design Writing"))
    team.mia.send(asking(lee, team.ann, "Writing"))
    team.edit_job(job => { (job.skill_limit, job.request_limit) = (1, 1) })
    (tab, since) = (team.ann.open_tab("/account"), checkpoint())
    tab.type("Name", "Ann")
    tab.click("Save")
    tab.click("I'm away")
    expect tab.has_text(css(".alert.warning"), "Going away will end 2 requests")
    tab.click("Save")
    wait(1m)

    links = since.outgoing_calls("MAIL mia@example.com").map(it => Text(it.body.lines()[2]))
    expect links.sorted() == [kim, lee].map(id => "https://app.example/candidates/{id}")
    for id in [kim, lee] {
      expect team.panel(id) == "bo Coding, cy Design, nobody Writing"
    }

    tab.click("I'm away")
    tab.click("Save")
    expect tab.count(css(".alert")) == 0
    tab.visit("/")
    expect tab.is_visible("You're all caught up.")
    for id in [kim, lee] { expect team.panel(id) == "Ann Writing, bo Coding, cy Design" }
  })
}

test "each request's end is mailed to whoever manages its job now" {
  play(() => {
    (team, admin, max) = (hiring_team(), member("oz", :admin), member("max", :manager))
    kim = team.add_candidate("Kim")
    team.mia.send(asking(kim, team.bo, "Design"))
    team.mia.send(asking(kim, team.di, "Writing"))
    admin.send(giving(admin, max))
    team.cy.send(asking(team.make_cy_a_manager(), team.bo, "Sauces"))
    is_demoted = each(false, true)
    if is_demoted { admin.send(Server.people.set_role(team.cy.id, :interviewer)) }

    since = checkpoint()
    expect team.bo.send(Server.account.me()).open_requests == 2
    _ = team.bo.send(team.bo.setting_away(true))
    wait(1m)
    expect ["mia", "max", "cy"].map(
      name => Int(since.outgoing_calls("MAIL {name}@example.com").size)
    ) == [0, 1, if is_demoted { 0 } else { 1 }]
    expect asked_of(team.di, kim) == "Writing"
  })
}

test "a request that races with going away is either refused or ended" {
  play(() => {
    team = hiring_team(ann_judges_all)
    kim = team.add_candidate("Kim")
    leaving = team.ann.setting_away(true)
    simulate(only: [], () => {
      refusals = tasks.map_index(2, at => {
        if at == 0 {
          team.mia.refusal(asking(kim, team.ann, "Design"))
        } else {
          team.ann.refusal(leaving)
        }
      })

      expect refusals[1] == ""
    })

    expect asked_of(team.ann, kim) == "nothing"
  })
}
