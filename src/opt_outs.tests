import tasks
import test_tabs { BrowserTab, css }
import server/scenarios { checkpoint, wait }
import ./main { play }
import ./team { ann_judges_all, asking, filing, giving, hiring_team, member }
import ./closing
import ./opt_outs
import ./results

with scenarios

fn listed(tab: BrowserTab) -> List<Text> {
  tab.reload()
  tab.texts(css(".opt-outs .name, .opt-outs .badge, .opt-outs p"))
}

test "someone who turns a request down isn't suggested until they're asked by hand" with test_tabs {
  play(() => {
    team = hiring_team(ann_judges_all)
    (kim, lee) = (team.add_candidate("Kim"), team.add_candidate("Lee"))
    team.mia.send(asking(kim, team.ann, "Coding Design Writing"))
    [mias, anns, bos] =
      [team.mia, team.ann, team.bo].map(it => it.open_tab("/candidates/{kim}")) else never
    (since, bos_screen) = (checkpoint(), bos.screen())
    anns.click("Turn down")
    anns.type("Reason (optional)", "é".repeat(201))
    anns.click("Turn it down")
    expect anns.is_visible("Keep this to 200 characters.")
    anns.type("Reason (optional)", "Release week")
    anns.click("Turn it down")
    expect anns.texts(css(".my-no > *"))
      == ["You turned down a request for this candidate.", "Release week"]
    expect not anns.is_visible("Turn down")

    wait(1m)
    [sent] = since.outgoing_calls("MAIL mia@example.com") else panic("expected one mail")
    expect sent.body.contains("https://app.example/candidates/{kim}")
    expect not ["Kim", "ann", "Release"].any(secret => sent.contains(secret))
    expect listed(mias) == ["ann", "Turned down", "Release week"]
    expect team.panel(kim) == "bo Coding, cy Design, nobody Writing"
    expect team.panel(lee) == "ann Coding Design Writing"

    bos.reload()
    expect bos.screen() == bos_screen
    team.bo.send(filing(kim, "+Coding"))
    expect listed(bos).is_empty() and team.bo.send(Server.opt_outs.of(kim)).is_empty()

    mias.reload()
    mias.click("Choose an interviewer")
    mias.type("Interviewer", "ann")
    for target in ["Coding", "Design"] { mias.click(css("label", text: target)) }
    mias.click("Ask")
    expect listed(mias).is_empty() and team.plan(kim).awaited[0].skills == ["Writing"]
    mias.click("Cancel the request to ann")
    expect team.panel(kim) == "ann Design Writing"
  })
}

test "only someone who has been asked can turn a request down, and they may still file" {
  play(() => {
    team = hiring_team(ann_judges_all)
    kim = team.add_candidate("Kim")
    turning_down = Server.opt_outs.turn_down(kim, "")
    team.mia.send(asking(kim, team.ann, "Writing"))
    expect each(team.mia, team.bo).refusal(turning_down) == "You have no request to turn down."
    team.ann.send(turning_down)
    expect team.ann.refusal(turning_down) == "You have no request to turn down."
    team.ann.send(filing(kim, "+Writing"))
    expect team.panel(kim) == "bo Coding, cy Design"
  })
}

test "a panel on a stale screen doesn't clear a turn-down" with test_tabs {
  play(() => {
    team = hiring_team(ann_judges_all)
    kim = team.add_candidate("Kim")
    team.mia.send(asking(kim, team.ann, "Writing"))
    tab = team.mia.open_tab("/candidates/{kim}")
    tab.set_network(:offline)
    team.ann.send(Server.opt_outs.turn_down(kim, ""))
    tab.click("Ask this panel")
    tab.set_network(:ok)
    wait(20s)
    expect tab.is_visible("ann has turned this interview down.")
    expect listed(tab) == ["ann", "Turned down"] and team.plan(kim).awaited.is_empty()
  })
}

test "a turn-down outlasts edits, decisions and a handover, and goes with its candidate"
    with test_tabs {
  play(() => {
    (team, admin) = (hiring_team(ann_judges_all), member("oz", :admin))
    (kim, lee) = (team.add_candidate("Kim"), team.add_candidate("Lee"))
    for id in [kim, lee] {
      team.mia.send(asking(id, team.bo, "Coding"))
      team.bo.send(Server.opt_outs.turn_down(id, "Busy"))
    }

    team.edit_job(job => job.skills[0].judge_ids.clear())
    team.edit_job(job => job.skills[0].judge_ids.push(team.bo.id))
    team.mia.send(team.deciding(kim, :withdrawn))
    team.mia.send(team.deciding(kim, :interviewing))
    expect team.panel(kim) == "ann Design Writing, nobody Coding"

    team.mia.send(team.deciding(kim, :withdrawn))
    admin.send(giving(admin, admin))
    expect listed(admin.open_tab("/candidates/{kim}")) == ["bo", "Turned down", "Busy"]
    expect team.mia.send(Server.opt_outs.of(kim)) fails e and e.kind is :not_found
    admin.send(Server.closing.erase_candidate(kim))
    expect scenarios.stored_rows("opt_outs").map(it => it.key.contains(lee)) == [true]
  })
}

// ## Standing aside

const cant_file = "You've stood aside from Kim, so you can't file."

test "someone who stands aside is never asked, never files and never sees the marks"
    with test_tabs {
  play(() => {
    team = hiring_team(ann_judges_all)
    (kim, lee) = (team.add_candidate("Kim"), team.add_candidate("Lee"))
    team.mia.send(asking(kim, team.bo, "Coding"))
    stale = team.bo.open_tab("/candidates/{kim}/scorecard")
    stale.click("Coding: Pass")
    (tab, since) = (team.bo.open_tab("/candidates/{kim}"), checkpoint())
    tab.click("Stand aside")
    expect tab.is_visible("Nobody can undo it.") and team.plan(kim).awaited.size == 1
    tab.type("Reason (optional)", "My cousin")
    tab.click("Stand aside for good")
    expect tab.texts(css(".my-no > *")) == ["You stood aside from this candidate.", "My cousin"]
    expect tab.count(css(".my-interview button, .my-interview a")) == 0

    stale.click("File scorecard")
    stale.click("File them")
    wait(1m)
    expect stale.is_visible(cant_file) and stale.has_text(css(".alert"), "You stood aside")
    expect since.outgoing_calls("MAIL mia@example.com").size == 1
    for step in 0..4 {
      if step == 1 {
        team.edit_job(job => job.skills[0].judge_ids.truncate(1))
        team.edit_job(job => job.skills[0].judge_ids.push(team.bo.id))
      } else if step == 2 {
        team.mia.send(team.deciding(kim, :withdrawn))
        team.mia.send(team.deciding(kim, :interviewing))
      } else if step == 3 {
        scenarios.kill()
        scenarios.start([])
      }

      expect team.plan(kim).awaited.is_empty()
        and team.plan(kim).askable.map(it => it.name) == ["ann", "cy"]
      expect team.mia.refusal(asking(kim, team.bo, "Coding"))
        == "bo has stood aside from this candidate."
      expect team.bo.refusal(filing(kim, "+Coding")) == cant_file
    }

    tab.visit("/jobs/{team.job}")
    expect tab.texts(css(".tile h3, .tile .badge")) == ["Kim", "You stood aside", "Lee"]
    team.bo.send(filing(lee, "+Coding"))
    team.ann.send(filing(kim, "+Coding +Design +Writing"))
    expect not team.ann.open_tab("/candidates/{kim}").is_visible("Stand aside")
    expect team.ann.refusal(Server.opt_outs.stand_aside(kim, ""))
      == "You've filed a scorecard for Kim, so you can't stand aside."

    team.mia.send(team.deciding(kim, :offered))
    tab.visit("/candidates/{kim}")
    expect tab.texts(css(".stage")) == ["Interviews ended"] and tab.is_visible("Marks are sealed")
  })
}

test "only an interviewer stands aside, once, and while interviews are open" {
  play(() => {
    team = hiring_team(ann_judges_all)
    (kim, lee) = (team.add_candidate("Kim"), team.add_candidate("Lee"))
    standing = Server.opt_outs.stand_aside(kim, "")
    expect team.mia.refusal(standing) == "Only this job's interviewers can stand aside."
    expect team.di.send(standing) fails e and e.kind is :not_found

    team.mia.send(asking(kim, team.ann, "Writing"))
    team.ann.send(Server.opt_outs.turn_down(kim, "Busy"))
    team.ann.send(standing)
    expect team.ann.refusal(standing) == "You've already stood aside from this candidate."
    expect team.mia.send(Server.opt_outs.of(kim)).map(it => it.kind) == [:stood_aside]
    expect team.panel(kim) == "bo Coding, cy Design, nobody Writing"

    team.mia.send(team.deciding(lee, :withdrawn))
    expect team.ann.refusal(Server.opt_outs.stand_aside(lee, ""))
      == "Interviews with Lee have ended."
  })
}

test "a job can't go to someone who has stood aside, until that candidate is erased"
    with test_tabs {
  play(() => {
    (team, admin, max) =
      (hiring_team(ann_judges_all), member("oz", :admin), member("max", :manager))
    kim = team.add_candidate("Kim")
    _ = team.add_candidate("Lee")
    team.edit_job(job => job.skills[1].judge_ids.push(max.id))
    since = checkpoint()
    max.send(Server.opt_outs.stand_aside(kim, ""))
    wait(1m)
    expect listed(team.mia.open_tab("/candidates/{kim}")) == ["max", "Stood aside"]
    expect since.outgoing_calls("MAIL").is_empty()

    team.edit_job(job => job.skills[1].judge_ids.truncate(2))
    expect admin.refusal(giving(admin, max))
      == "max has stood aside from a candidate for this job, so can't manage it."
    team.mia.send(team.deciding(kim, :withdrawn))
    expect admin.refusal(giving(admin, max)) != ""
    team.mia.send(Server.closing.erase_candidate(kim))
    admin.send(giving(admin, max))
  })
}

test "standing aside races with a scorecard and a request, and never ends up beside either" {
  play(() => {
    team = hiring_team(ann_judges_all)
    kim = team.add_candidate("Kim")
    racers = [
      (team.bo, Server.opt_outs.stand_aside(kim, "")),
      (team.bo, filing(kim, "+Coding")),
      (team.mia, asking(kim, team.bo, "Coding")),
    ]
    simulate(only: [], () => {
      refusals = tasks.map_index(3, at => racers[at].0.refusal(racers[at].1))
      expect (refusals[0] == "") != (refusals[1] == "")
    })

    expect team.plan(kim).awaited.is_empty()
    expect team.bo.send(Server.opt_outs.of(kim)).is_empty()
      == (team.bo.send(Server.results.of(kim)) is not none)
  })
}
