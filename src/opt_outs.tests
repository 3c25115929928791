import test_tabs { BrowserTab, css }
import server/scenarios { checkpoint, wait }
import ./handover { giving }
import ./main { play }
import ./team { asking, filing, member, senior_team }
import ./closing
import ./opt_outs

with scenarios

fn listed(tab: BrowserTab) -> List<Text> {
  tab.reload()
  tab.texts(css(".opt-outs .name, .opt-outs .badge, .opt-outs p"))
}

test "someone who turns a request down isn't suggested until they're asked by hand" with test_tabs {
  play(() => {
    (team, kim, lee) = senior_team()
    team.mia.send(asking(kim, team.ann, "Coding Design Writing"))
    [mias, anns, bos] =
      [team.mia, team.ann, team.bo].map(it => it.open_tab("/candidates/{kim}")) else never
    (since, bos_screen) = (checkpoint(), bos.screen())
    anns.click("Turn down")
    anns.type("Reason (optional)", "é".repeat(201))
    anns.click("Turn it down")
    expect anns.is_visible("Keep this to 200 characters.")
    anns.type("Reason (optional)", "Release week")
    anns.click("Turn it down")
    expect anns.texts(css(".my-no > *"))
      == ["You turned down a request for this candidate.", "Release week"]
    expect not anns.is_visible("Turn down")

    wait(1m)
    [sent] = since.outgoing_calls("MAIL mia@example.com") else panic("expected one mail")
    expect sent.body.contains("https://app.example/candidates/{kim}")
    expect not ["Kim", "ann", "Release"].any(secret => sent.contains(secret))
    expect listed(mias) == ["ann", "Turned down", "Release week"]
    expect team.panel(kim) == "bo Coding, cy Design, nobody Writing"
    expect team.panel(lee) == "ann Coding Design Writing"

    bos.reload()
    expect bos.screen() == bos_screen
    team.bo.send(filing(kim, "+Coding"))
    expect listed(bos).is_empty() and team.bo.send(Server.opt_outs.of(kim)).is_empty()

    mias.reload()
    mias.click("Choose an interviewer")
    mias.type("Interviewer", "ann")
    for target in ["Coding", "Design"] { mias.click(css("label", text: target)) }
    mias.click("Ask")
    expect listed(mias).is_empty() and team.plan(kim).awaited[0].skills == ["Writing"]
    mias.click("Cancel the request to ann")
    expect team.panel(kim) == "ann Design Writing"
  })
}

test "only someone who has been asked can turn a request down, and they may still file" {
  play(() => {
    (team, kim, _) = senior_team()
    turning_down = Server.opt_outs.turn_down(kim, "")
    team.mia.send(asking(kim, team.ann, "Writing"))
    expect each(team.mia, team.bo).refusal(turning_down) == "You have no request to turn down."
    team.ann.send(turning_down)
    expect team.ann.refusal(turning_down) == "You have no request to turn down."
    team.ann.send(filing(kim, "+Writing"))
    expect team.panel(kim) == "bo Coding, cy Design"
  })
}

test "a panel on a stale screen doesn't clear a turn-down" with test_tabs {
  play(() => {
    (team, kim, _) = senior_team()
    team.mia.send(asking(kim, team.ann, "Writing"))
    tab = team.mia.open_tab("/candidates/{kim}")
    tab.set_network(:offline)
    team.ann.send(Server.opt_outs.turn_down(kim, ""))
    tab.click("Ask this panel")
    tab.set_network(:ok)
    wait(20s)
    expect tab.is_visible("ann has turned this interview down.")
    expect listed(tab) == ["ann", "Turned down"] and team.plan(kim).awaited.is_empty()
  })
}

test "a turn-down outlasts edits, decisions and a handover, and goes with its candidate"
    with test_tabs {
  play(() => {
    ((team, kim, lee), admin) = (senior_team(), member("oz", :admin))
    for id in [kim, lee] {
      team.mia.send(asking(id, team.bo, "Coding"))
      team.bo.send(Server.opt_outs.turn_down(id, "Busy"))
    }

    team.edit_job(job => job.skills[0].judge_ids.clear())
    team.edit_job(job => job.skills[0].judge_ids.push(team.bo.id))
    team.mia.send(team.deciding(kim, :withdrawn))
    team.mia.send(team.deciding(kim, :interviewing))
    expect team.panel(kim) == "ann Design Writing, nobody Coding"

    team.mia.send(team.deciding(kim, :withdrawn))
    admin.send(giving(admin, admin))
    expect listed(admin.open_tab("/candidates/{kim}")) == ["bo", "Turned down", "Busy"]
    expect team.mia.send(Server.opt_outs.of(kim)) fails e and e.kind is :not_found
    admin.send(Server.closing.erase_candidate(kim))
    expect scenarios.stored_rows("opt_outs").map(it => it.key.contains(lee)) == [true]
  })
}
