import tasks
import test_tabs { css }
import server/scenarios { kill, start, wait }
import ./main { play }
import ./results
import ./team { Member, filing, hiring_team, member }

with scenarios

fn authors_seen_by(reader: Member, candidate_id: Str) -> Text {
  found = reader.send(Server.results.of(candidate_id)) else return "sealed"
  found.scorecards.map(card => card.author).join(" ")
}

test "filing opens that candidate's marks to that interviewer, and nothing else" {
  play(() => {
    team = hiring_team()
    (kim, lee) = (team.add_candidate("Kim"), team.add_candidate("Lee"))
    expect authors_seen_by(team.bo, kim) == "sealed" and authors_seen_by(team.mia, kim) == ""
    team.ann.send(filing(kim, "+Coding"))
    team.ann.send(filing(lee, "+Coding"))
    expect authors_seen_by(team.bo, kim) == "sealed" and authors_seen_by(team.mia, kim) == "ann"

    team.bo.send(filing(kim, "-Design"))
    expect authors_seen_by(team.bo, kim) == "ann bo"
    expect authors_seen_by(team.bo, lee) == "sealed" and authors_seen_by(team.cy, kim) == "sealed"
  })
}

test "a manager or an admin who interviews for someone else's job is as blind as anyone" {
  play(() => {
    team = hiring_team()
    (kim, boss) = (team.add_candidate("Kim"), member("oz", each(:manager, :admin)))
    team.edit_job(job => job.skills[0].judge_ids.push(boss.id))
    team.ann.send(filing(kim, "+Coding"))
    expect authors_seen_by(boss, kim) == "sealed"
  })
}

test "a scorecard with no real mark is refused, so it can't be used to peek" {
  play(() => {
    team = hiring_team()
    kim = team.add_candidate("Kim")
    expect team.bo.refusal(filing(kim, "")) == "Mark at least one skill as a pass or a fail."
    expect team.bo.refusal(filing(kim, "+Golf")) == "Golf is no longer one of this job's skills."
    expect authors_seen_by(team.bo, kim) == "sealed"
  })
}

test "a later scorecard can add a skill, but can't mark one again" {
  play(() => {
    team = hiring_team()
    kim = team.add_candidate("Kim")
    refusal = "You've already marked Coding, and a mark can't be changed."
    expect team.bo.refusal(filing(kim, "+coding +Coding")) == refusal
    team.bo.send(filing(kim, "+Coding"))
    expect team.bo.refusal(filing(kim, "-Coding +Design")) == refusal
    team.bo.send(filing(kim, "+Design"))
    expect authors_seen_by(team.mia, kim) == "bo bo"
  })
}

test "a scorecard with more marks than a job can have skills is refused" {
  play(() => {
    team = hiring_team()
    kim = team.add_candidate("Kim")
    expect team.bo.refusal(filing(kim, "+Coding ".repeat(13))).starts_with("You've already marked")
    expect authors_seen_by(team.mia, kim) == ""
  })
}

test "only the job's interviewers can file" {
  play(() => {
    team = hiring_team()
    kim = team.add_candidate("Kim")
    expect team.mia.refusal(filing(kim, "+Coding"))
      == "Only this job's interviewers can file a scorecard."
    stranger = member("oz", each(:interviewer, :admin))
    expect stranger.send(filing(kim, "+Coding")) fails e and e.kind is :not_found
    expect stranger.send(Server.scorecards.my_part(kim)) fails e and e.kind is :not_found

    team.di.send(filing(kim, "+Writing"))
    team.edit_job(job => job.skills[2].judge_ids.retain(id => id != team.di.id))
    expect team.di.send(filing(kim, "+Coding")) fails e and e.kind is :not_found
    expect team.di.send(Server.results.of(kim)) fails e and e.kind is :not_found
  })
}

test "scorecards that are filed at the same moment are all kept" {
  play(() => {
    team = hiring_team()
    (kim, judges) = (team.add_candidate("Kim"), [team.ann, team.bo, team.cy])
    simulate(only: [], () => {
      _ = tasks.map_index(3, at => judges[at].refusal(filing(kim, "+Coding")))
    })

    expect authors_seen_by(team.mia, kim).words().list().sorted() == ["ann", "bo", "cy"]
  })
}

test "an interviewer who files from three tabs at once still has one vote" {
  play(() => {
    team = hiring_team()
    (kim, sheets) = (team.add_candidate("Kim"), ["+Coding", "+CODING", "+Writing +coding"])
    simulate(only: [], () => {
      refusals = tasks.map_index(3, at => team.ann.refusal(filing(kim, sheets[at])))
      expect refusals.count(it => it.starts_with("You've already marked")) == 2
    })

    expect team.options(kim).basis.tallies[0].passes == 1
  })
}

test "a scorecard is filed once, even if it's sent again after the server is killed" {
  play(() => {
    team = hiring_team()
    kim = team.add_candidate("Kim")
    same_call = team.ann.client.with_header("idempotency-key", "k1")
    same_call.send(filing(kim, "+Coding"))
    kill()
    start([])
    same_call.send(filing(kim, "+Coding"))
    expect authors_seen_by(team.mia, kim) == "ann" and authors_seen_by(team.bo, kim) == "sealed"
  })
}

// ## Through the page

test "an interviewer writes a scorecard, and then sees the others" with test_tabs {
  play(() => {
    team = hiring_team()
    kim = team.add_candidate("Kim")
    team.bo.send(filing(kim, "-Coding"))
    tab = team.ann.open_tab("/candidates/{kim}")
    expect tab.is_visible("Marks are sealed") and tab.count(css(".standing, .mark")) == 0

    tab.click("Write your scorecard")
    expect tab.texts(css("form h2")) == ["Coding", "Writing", "Design"]  // Advisory ones go last.
    tab.click("File scorecard")
    expect tab.is_visible("Mark at least one skill as a pass or a fail.")
    tab.click("Coding: Pass")
    tab.type("Evidence for Coding", "Found the bug.")
    tab.click("Design: Pass")
    tab.click("Design: Not tested")
    tab.click("Writing: Fail")
    tab.reload()
    tab.click("File scorecard")
    expect tab.is_visible("Coding: Pass. Writing: Fail. You can't change them afterward.")
    tab.set_network(each(:ok, :lost_reply(1)))
    tab.click("File them")
    wait(45s)

    expect tab.texts(css(".standing")) == ["Disputed 1–1", "Untested", "Failed"]
    expect tab.texts(css(".scorecard .name")) == ["bo", "ann"] and tab.is_visible("Found the bug.")
    tab.click("Mark more skills")
    expect tab.texts(css("form h2")) == ["Design"]
    tab.click("Design: Pass")
    tab.click("File scorecard")
    tab.click("File them")
    expect tab.address() == "/candidates/{kim}" and not tab.is_visible("Mark more skills")
  })
}

test "evidence that's too long can be shortened, even for a skill that wasn't tested"
    with test_tabs {
  play(() => {
    team = hiring_team()
    tab = team.ann.open_tab("/candidates/{team.add_candidate("Kim")}/scorecard")
    tab.click("Coding: Pass")
    tab.click("Writing: Pass")
    tab.paste("Evidence for Writing", "x".repeat(2_001))
    tab.click("Writing: Not tested")
    tab.click("File scorecard")
    expect tab.is_visible("Keep this to 2,000 characters.")
    tab.type("Evidence for Writing", "")
    tab.click("File scorecard")
    tab.click("File them")
    expect tab.texts(css(".standing")) == ["Passed", "Untested", "Untested"]
  })
}
