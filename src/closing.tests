import test_tabs { css }
import server/scenarios
import ./board
import ./main { play }
import ./results
import ./team { hiring_team }

with scenarios

test "closing a job withdraws those still interviewing, and leaves its offers" with test_tabs {
  play(() => {
    team = hiring_team()
    team.fill_every_lane()
    tab = team.mia.open_tab("/jobs/{team.job}")
    tab.click("More")
    tab.click("Close the job")
    expect tab.is_visible("This withdraws 3 candidates still interviewing. Offers stand.")
    tab.click("Close it")

    cards = team.mia.send(Server.board.cards(team.job))
    expect cards.count(it => it.stage == :withdrawn) == 4 and cards[3].stage == :offered
    expect not tab.is_visible("Add a candidate")
    expect team.add_candidate("Late") fails e
      and e.message == "This job is closed. Reopen it first."
    expect team.mia.refusal(team.deciding(cards[0].id, :interviewing))
      == "The job is closed, so interviews can't be reopened."

    home = team.mia.open_tab("/")
    expect home.is_visible("1 closed job") and home.count(css(".tile")) == 0

    tab.click("More")
    tab.click("Reopen the job")
    team.mia.send(team.deciding(cards[0].id, :interviewing))
  })
}

test "a closed job's offer can be accepted or turned down, but not taken back" with test_tabs {
  play(() => {
    team = hiring_team()
    kim = team.judged_candidate("Kim")
    team.mia.send(team.deciding(kim, :offered))
    team.mia.send(Server.closing.close_job(team.job, Seen.of([])))
    tab = team.mia.open_tab("/candidates/{kim}")
    expect tab.is_disabled("Take back the offer")
    expect tab.is_visible("The job is closed, so interviews can't be reopened.")

    is_accepted = each(false, true)
    tab.click(if is_accepted { "They accepted" } else { "They turned it down" })
    tab.click("Confirm")
    if is_accepted {
      expect tab.texts(css(".stage")) == ["Hired"] and tab.is_visible("0 openings left")
    } else {
      expect tab.texts(css(".stage")) == ["Withdrawn"] and tab.is_visible("1 opening left")
      expect tab.is_disabled("Reopen interviews")
    }
  })
}

test "a job isn't closed on a candidate whom the manager hasn't seen" {
  play(() => {
    team = hiring_team()
    _ = team.add_candidate("Kim")
    expect team.mia.send(Server.closing.close_job(team.job, Seen.of([]))) fails e
      and e.code == "changed_elsewhere"
  })
}

test "an interviewer can't close or reopen a job, or erase a candidate" {
  play(() => {
    team = hiring_team()
    attempts = [
      Server.closing.close_job(team.job, Seen.of([])),
      Server.closing.reopen_job(team.job),
      Server.closing.erase_candidate(team.add_candidate("Kim")),
    ]
    for call in attempts { expect team.ann.send(call) fails e and e.kind is :forbidden }
  })
}

test "a candidate can be erased once they're out of the running" with test_tabs {
  play(() => {
    team = hiring_team()
    kim = team.judged_candidate("Kim")
    team.mia.send(team.deciding(kim, :offered))
    expect team.mia.refusal(Server.closing.erase_candidate(kim)).starts_with("Only a candidate who")
    team.mia.send(team.deciding(kim, :withdrawn))

    tab = team.mia.open_tab("/candidates/{kim}")
    expect scenarios.stored_rows("scorecards").size == 1
    tab.click("Erase")
    tab.click("Erase for good")
    expect scenarios.stored_rows("scorecards").is_empty()
    expect tab.address() == "/jobs/{team.job}"
    expect team.mia.send(Server.results.of(kim)) fails e and e.kind is :not_found
  })
}
