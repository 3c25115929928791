import test_tabs { BrowserTab, css, wait }
import server/scenarios
import ../share/lane { Lane }
import ./main { play }
import ./team { asking, hiring_team }
import ./requests

with scenarios

fn lanes(tab: BrowserTab) -> Text { tab.texts(css(".lane .count, .lane h3")).join(" ") }

test "a manager's board shows each candidate's gaps, and who should fill them" with test_tabs {
  play(() => {
    team = hiring_team()
    team.fill_every_lane()
    tab = team.mia.open_tab("/jobs/{team.job}")
    expect lanes(tab) == "1 Gap 1 Pending 1 Tied 1 Star"
    expect tab.is_visible("1 of 3 openings taken")
    expect tab.texts(css(".lane-needs_panel .tile p"))
      == ["Disputed: Coding", "Untested: Writing", "Failed: Design", "Suggested: cy and di"]
    expect tab.texts(css(".passed-count")).map(it => Text(it[..6]))
      == ["0 of 3", "0 of 3", "2 of 3", "3 of 3"]
    expect tab.attribute(css(".lane-ready .piece-disputed"), "aria-label") == "Design: Disputed 1–1"
    expect tab.count(css(".piece-passed")) == 5 and tab.count(css(".piece-untested")) == 4
    expect tab.is_visible("Waiting for: cy and di") and tab.is_visible("Due Mar 5")
  })
}

test "an interviewer's board shows marks only where they've filed" with test_tabs {
  play(() => {
    team = hiring_team()
    team.fill_every_lane()
    tab = team.cy.open_tab("/jobs/{team.job}")
    expect lanes(tab) == "1 Pending 1 Gap 1 Tied" and tab.is_visible("Due Mar 9")
    expect tab.texts(css(".tile p")) == ["Disputed: Design"]
    expect not tab.has_text(css("main"), "openings taken")
  })
}

test "nobody is ready to decide on while a skill has nobody to judge it" {
  play(() => {
    team = hiring_team()
    _ = team.judged_candidate("Kim")
    team.edit_job(job => job.skills[1].judge_ids.clear())
    expect team.mia.send(Server.board.cards(team.job))[0].lane is :needs_panel
  })
}

// Each card's name in one lane, and then whom and what it's waiting for.
fn notes(tab: BrowserTab, column: Lane) -> List<Text> {
  tab.texts(css(".lane-{column.name} h3, .lane-{column.name} .names"))
}

test "a manager's card names the skills that are held up, or have nobody" with test_tabs {
  play(() => {
    team = hiring_team("Coding: ann bo, Design: ann cy")
    _ = team.add_candidate("Kim", ann: "+Coding +Design", bo: "-Coding")
    _ = team.add_candidate("Lee", ann: "+Coding -Design", bo: "+Coding")
    pat = team.add_candidate("Pat", ann: "-Coding", bo: "-Coding")
    _ = team.add_candidate("Sam")
    team.edit_job(job => { job.request_limit = 1 })
    team.mia.send(asking(pat, team.ann, "Design"))
    _ = team.cy.send(team.cy.setting_away(true))

    tab = team.mia.open_tab("/jobs/{team.job}")
    expect notes(tab, :needs_panel) == ["Sam", "Suggested: bo", "Held up by the limits: Design"]
    expect notes(tab, :waiting) == ["Pat", "Waiting for: ann"]
    expect notes(tab, :ready) == ["Kim", "Nobody to judge: Coding", "Lee"]
    for judge in [team.ann, team.bo, team.cy] {
      cards = judge.send(Server.board.cards(team.job))
      expect cards.all(it => it.held_up.is_empty() and it.unstaffed.is_empty())
    }

    team.mia.send(Server.requests.cancel(pat, team.ann.id))
    wait(5s)
    expect notes(tab, :needs_panel) == ["Pat", "Suggested: ann", "Sam", "Suggested: ann"]
  })
}

test "a card names every such skill, until interviews end" with test_tabs {
  play(() => {
    team = hiring_team("Coding:, Design:, Writing: ann di")
    kim = team.add_candidate("Kim")
    tab = team.mia.open_tab("/jobs/{team.job}")
    expect notes(tab, :needs_panel).last() == "Nobody to judge: Coding and Design"
    team.mia.send(team.deciding(kim, :withdrawn))
    expect team.mia.send(Server.board.cards(team.job))[0].unstaffed.is_empty()
  })
}

fn table_rows(tab: BrowserTab) -> List<Text> {
  tab.texts(css("tbody td, tbody th")).chunks(6).map(cells => cells.join("|"))
}

test "the table compares every candidate, as far as its reader may see" with test_tabs {
  play(() => {
    team = hiring_team()
    team.fill_every_lane()
    tab = team.mia.open_tab("/jobs/{team.job}")
    tab.click("All candidates")
    expect table_rows(tab) == [
      "Star|Offer made|3|Passed|Passed|Passed",
      "Tied|Interviewing|2|Passed|Disputed 1–1|Passed",
      "Gap|Interviewing|0|Disputed 1–1|Failed|Untested",
      "Gone|Withdrawn|0|Untested|Untested|Untested",
      "Pending|Interviewing|0|Untested|Untested|Untested",
    ]

    expect table_rows(team.cy.open_tab(tab.address())) == [
      "Tied|Interviewing|2|Passed|Disputed 1–1|Passed",
      "Gap|Interviewing||Sealed|Sealed|Sealed",
      "Gone|Interviews ended||Sealed|Sealed|Sealed",
      "Pending|Interviewing||Sealed|Sealed|Sealed",
      "Star|Interviews ended||Sealed|Sealed|Sealed",
    ]
  })
}

test "the first screen lists what's waiting on each person, most urgent first" with test_tabs {
  play(() => {
    team = hiring_team()
    team.fill_every_lane()
    team.mia.send(asking(team.add_candidate("New"), team.cy, "Coding"))
    team.mia.send(asking(team.judged_candidate("Soon"), team.cy, "Coding", due: "2027-03-02"))

    mias = team.mia.open_tab("/")
    expect mias.texts(css(".to-dos strong, .to-dos a"))
      == ["Tied", "Decide", "Gap", "Ask a panel", "New", "Ask a panel"]
    expect mias.texts(css(".lane-counts dd")) == ["2", "2", "1", "1"]

    cys = team.cy.open_tab("/")
    expect cys.texts(css(".to-dos strong")) == ["Soon", "Pending", "New"]
    expect cys.texts(css(".lane-counts dd")) == ["3", "1", "1"]
    expect team.ann.open_tab("/").is_visible("You're all caught up.")
  })
}
