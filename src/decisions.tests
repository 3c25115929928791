import tasks
import test_tabs { css }
import server/scenarios { kill, start, wait }
import ./main { play }
import ./team { filing, hiring_team }

with scenarios

const no_opening = "Every opening already has an offer. Add an opening, or take an offer back."

test "an offer or a decline waits until someone qualified has judged each skill" {
  play(() => {
    team = hiring_team()
    (kim, next) = (team.add_candidate("Kim"), each(Stage.offered, Stage.declined))
    team.ann.send(filing(kim, "+Coding +Design"))
    expect team.mia.refusal(team.deciding(kim, next))
      == "A qualified mark is still needed for: Design, Writing."
    team.di.send(filing(kim, "-Writing"))
    expect team.mia.refusal(team.deciding(kim, next))
      == "A qualified mark is still needed for: Design."

    // A failed skill and a disputed one have both been judged.
    team.bo.send(filing(kim, "-Coding +Design"))
    team.mia.send(team.deciding(kim, next))
    expect team.options(kim).basis.stage == next
  })
}

test "nobody is hired without an offer, and only the job's manager decides" {
  play(() => {
    team = hiring_team()
    kim = team.judged_candidate("Kim")
    expect team.mia.refusal(team.deciding(kim, :hired))
      == "A candidate can't go from “Interviewing” to “Hired”."
    expect team.ann.refusal(team.deciding(kim, :offered))
      == "Only this job's hiring manager can do that."
    expect team.ann.send(Server.decisions.options(kim)) is none
  })
}

test "an offer holds its opening, through a restart and a hire, until the candidate withdraws" {
  play(() => {
    team = hiring_team()
    (kim, lee) = (team.judged_candidate("Kim"), team.judged_candidate("Lee"))
    team.mia.send(team.deciding(kim, :offered))
    kill()
    start([])
    expect team.mia.refusal(team.deciding(lee, :offered)) == no_opening
    team.mia.send(team.deciding(kim, :hired))
    expect team.mia.refusal(team.deciding(lee, :offered)) == no_opening
    team.mia.send(team.deciding(kim, :withdrawn))
    team.mia.send(team.deciding(lee, :offered))
  })
}

test "of four offers that race for two openings, two are made, and the openings then stay" {
  play(() => {
    team = hiring_team()
    team.edit_job(job => { job.openings = 2 })
    offers = ["A", "B", "C", "D"].map(name => team.deciding(team.judged_candidate(name), :offered))
    simulate(only: [], () => {
      refusals = tasks.map_index(offers.size, at => team.mia.refusal(offers[at]))
      expect refusals.sorted() == ["", "", no_opening, no_opening]
    })

    expect team.edit_job(job => { job.openings = 1 }) fails e
      and e.message == "This job already has 2 offers."
  })
}

test "a decision is refused if a mark or another decision has come since the manager looked" {
  play(() => {
    team = hiring_team()
    kim = team.judged_candidate("Kim")
    offer = team.deciding(kim, :offered)
    if each(true, false) {
      team.cy.send(filing(kim, "-Design"))
    } else {
      for next in [Stage.withdrawn, Stage.interviewing] { team.mia.send(team.deciding(kim, next)) }
    }

    expect team.mia.send(offer) fails e and e.code == "changed_elsewhere"
  })
}

test "no scorecard is taken after a decision, unless interviews are reopened" {
  play(() => {
    team = hiring_team()
    kim = team.add_candidate("Kim")
    team.mia.send(team.deciding(kim, :withdrawn))
    expect team.cy.refusal(filing(kim, "+Coding")) == "Interviews with Kim have ended."
    team.mia.send(team.deciding(kim, :interviewing))
    team.cy.send(filing(kim, "+Coding"))
  })
}

// ## Through the page

test "a manager sees why they can't decide yet, and then offers and hires" with test_tabs {
  play(() => {
    team = hiring_team()
    kim = team.add_candidate("Kim")
    team.ann.send(filing(kim, "+Coding -Writing"))
    tab = team.mia.open_tab("/candidates/{kim}")
    expect tab.is_disabled("Make an offer") and tab.is_disabled("Decline")
    expect tab.is_visible("A qualified mark is still needed for: Design.")
    expect tab.is_visible("1 opening left")

    team.bo.send(filing(kim, "-Coding +Design"))
    tab.reload()
    tab.click("Make an offer")
    expect tab.texts(css("dialog .alert")) == ["Failed: Writing", "Disputed: Coding"]
    tab.type(css("textarea"), "Writing can be taught.")
    tab.click("Confirm")
    expect tab.is_visible("0 openings left") and tab.texts(css(".stage")) == ["Offer made"]

    tab.click("They accepted")
    tab.click("Confirm")
    expect tab.texts(css(".history strong, .history p"))
      == ["Hired", "Offer made", "Writing can be taught."]
    expect team.ann.open_tab("/candidates/{kim}").texts(css(".stage")) == ["Hired"]
    expect team.cy.open_tab("/candidates/{kim}").texts(css(".stage")) == ["Interviews ended"]
  })
}

test "an offer is stopped once if a mark arrives while it's being confirmed" with test_tabs {
  play(() => {
    team = hiring_team()
    kim = team.judged_candidate("Kim")
    tab = team.mia.open_tab("/candidates/{kim}")
    tab.click("Make an offer")
    team.cy.send(filing(kim, "-Design"))
    wait(15s)
    tab.click("Confirm")
    expect tab.has_text(css("dialog"), "has changed since") and tab.is_visible("Disputed: Design")
    expect team.options(kim).basis.stage is :interviewing
    tab.click("Confirm")
    expect team.options(kim).basis.stage is :offered
  })
}
