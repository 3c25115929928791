// Each of these plays a scene twice, changing only a secret. It fails if any query or mutation,
// including one that's added later, then tells Cy or a stranger anything different.
import calls { ExportCall, Seen }
import server/scenarios { anonymous }
import server/two_worlds { Worlds }
import ../share/stage { Stage }
import ./closing
import ./main { play }
import ./opt_outs
import ./people
import ./team { Member, Team, asking, filing, hiring_team }

with scenarios

// A scorecard that's taken is meant to open the marks. So while Cy could file one, the test can't
// be left to make up its own, and compares those in `bad_scorecards`.
const filing_tells = "POST /_calls/scorecards/file"

// Cy has been asked to interview Kim, and has filed for another candidate only.
fn before_cy_files() -> (Team, Text) {
  team = hiring_team()
  (kim, lee) = (team.add_candidate("Kim"), team.add_candidate("Lee"))
  team.cy.send(filing(lee, "+Coding"))
  team.ann.send(filing(kim, "+Coding +Writing"))
  team.mia.send(asking(kim, team.cy, "Design"))
  (team, kim)
}

// Each possible mark comes before each reason to refuse it, in case the mark changes the refusal.
fn bad_scorecards() -> List<Text> {
  var sheets: List<Text> = ["", "+Golf"]
  for mark in ["+Coding", "-Coding", "+Design", "-Design", "+Writing", "-Writing"] {
    sheets += ["{mark} +Golf", "{mark} {mark}"]
  }

  sheets
}

fn hide(edit worlds: Worlds, team: Team, kim: Str, actor: Member, calls: [ExportCall<()>; 2]) {
  outsiders = [team.cy.client, anonymous()]

  // The test can't make up arguments for these by itself.
  var attempts: List<ExportCall<()>> = [
    team.deciding(kim, :offered),
    asking(kim, team.bo, "Design"),
    Server.closing.close_job(team.job, Seen.of([Text(kim)])),
    Server.people.withdraw(team.bo.id),
  ]
  for verdicts in bad_scorecards() { attempts.push(filing(kim, verdicts)) }

  _ = worlds.secretly_either(
    owner: team.mia.client,
    outsiders: outsiders,
    () => actor.client.post_call(calls[0]),
    () => actor.client.post_call(calls[1]),
  )
  for outsider in outsiders {
    for attempt in attempts { expect outsider.send(attempt) fails _ }
  }
}

test "an interviewer who hasn't filed can't tell what a colleague marked" {
  set_time_limit(5m)
  two_worlds.run(play, except: [filing_tells], worlds => {
    (team, kim) = before_cy_files()
    hide(edit worlds, team, kim, team.bo, [filing(kim, "+Coding +Design"), filing(kim, "-Coding")])
  })
}

test "an interviewer who hasn't filed can't tell that a mark has ended a colleague's request" {
  set_time_limit(5m)
  two_worlds.run(play, except: [filing_tells], worlds => {
    (team, kim) = before_cy_files()
    team.edit_job(job => job.skills[1].judge_ids.push(team.ann.id))
    team.mia.send(asking(kim, team.ann, "Design"))
    hide(edit worlds, team, kim, team.bo, [filing(kim, "+Design"), filing(kim, "+Coding")])
  })
}

test "once interviews have ended, no scorecard opens the marks" {
  set_time_limit(5m)
  two_worlds.run(play, worlds => {
    (team, kim) = before_cy_files()
    hide(edit worlds, team, kim, team.bo, [filing(kim, "+Coding +Design"), filing(kim, "-Coding")])
    team.mia.send(team.deciding(kim, :withdrawn))
    expect team.cy.refusal(filing(kim, "+Design")) == "Interviews with Kim have ended."
  })
}

test "an interviewer who hasn't filed can't tell an offer from a decline or a withdrawal" {
  set_time_limit(5m)
  other = each(Stage.declined, Stage.withdrawn)
  two_worlds.run(play, worlds => {
    (team, kim) = before_cy_files()
    team.bo.send(filing(kim, "+Design"))
    hide(edit worlds, team, kim, team.mia, [
      team.deciding(kim, :offered),
      team.deciding(kim, other),
    ])
  })
}

test "an interviewer can't tell who else has been asked, or for what" {
  set_time_limit(5m)
  is_same_person = each(false, true)
  two_worlds.run(play, except: [filing_tells], worlds => {
    (team, kim) = before_cy_files()
    _ = team.make_cy_a_manager()  // Cy's own panels show Bo's and Di's workloads.
    hide(edit worlds, team, kim, team.mia, [
      asking(kim, team.bo, "Coding", due: "2027-03-05"),
      if is_same_person { asking(kim, team.bo, "Design") } else { asking(kim, team.di, "Writing") },
    ])
  })
}

test "even an interviewer who has filed can't tell the reason for a decision" {
  set_time_limit(5m)
  two_worlds.run(play, worlds => {
    (team, kim) = before_cy_files()
    team.cy.send(filing(kim, "+Design"))
    seen = Seen.of(team.options(kim).basis)
    hide(edit worlds, team, kim, team.mia, [
      Server.decisions.decide(seen, :declined, "I doubt Cy's mark."),
      Server.decisions.decide(seen, :declined, ""),
    ])
  })
}

test "an interviewer can't tell what an offer's record says" {
  set_time_limit(5m)
  two_worlds.run(play, worlds => {
    (team, kim) = before_cy_files()
    hide(edit worlds, team, kim, team.bo, [filing(kim, "+Design"), filing(kim, "-Coding -Design")])
    team.mia.send(team.deciding(kim, :offered))
    team.edit_job(job => job.skills[0].judge_ids.retain(id => id != team.bo.id))
  })
}

test "an interviewer can't tell whether a colleague has said no, or why" {
  set_time_limit(5m)
  has_filed = each(false, true)
  two_worlds.run(play, except: [filing_tells], worlds => {
    (team, kim) = before_cy_files()
    _ = team.make_cy_a_manager()
    if has_filed { team.cy.send(filing(kim, "+Design")) }
    team.mia.send(asking(kim, team.bo, "Coding"))
    lee = copy team.mia.send(Server.board.cards(team.job))[1].id
    hide(edit worlds, team, kim, team.bo, [
      Server.opt_outs.turn_down(kim, "Release week"),
      Server.opt_outs.stand_aside(if has_filed { kim } else { lee }, "My cousin"),
    ])
  })
}

test "once someone has stood aside, no scorecard opens the marks" {
  set_time_limit(5m)
  two_worlds.run(play, worlds => {
    (team, kim) = before_cy_files()
    team.cy.send(Server.opt_outs.stand_aside(kim, ""))
    hide(edit worlds, team, kim, team.bo, [filing(kim, "+Coding +Design"), filing(kim, "-Coding")])
    expect team.cy.refusal(filing(kim, "+Design"))
      == "You've stood aside from Kim, so you can't file."
  })
}
