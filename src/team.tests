// The hiring team that most scenes start from. Mia manages a job with one opening, whose skills
// are judged like this:
//
//     Coding    ann, bo, cy
//     Design    bo, cy
//     Writing   ann, di
import calls { Edit, ExportCall, Seen }
import test_tabs { BrowserTab }
import time
import server/scenarios { TestClient }
import ../share/job_details { JobDetails, Skill }
import ../share/marks { Sheet, SheetLine }
import ../share/profile { Profile }
import ../share/roles { Role }
import ../share/stage { Stage }
import ./account { Preferences, signed_in }
import ./decisions { Options }
import ./follow_ups { Plan }
import ./jobs
import ./people { invited }
import ./requests { Seat }
import ./candidates
import ./scorecards

pub data Member { id: Text, client: TestClient }
pub data Team { mia: Member, ann: Member, bo: Member, cy: Member, di: Member, job: Text }

pub fn member(name: Str, role: Role = :interviewer) -> Member {
  (client, id) = invited(name, role)
  Member { id, client }
}

pub fn Member.send<T: Owned>(self, call: ExportCall<T>) -> T { @client.send(call) }
pub fn Member.open_tab(self, address: Str) -> BrowserTab { @client.open_tab(address) }

// What the person is told when the server refuses their call, or "" if it doesn't.
pub fn Member.refusal<T: Owned>(self, call: ExportCall<T>) -> Text {
  _ = @send(call) catch error { return "{error.message}" }
  ""
}

pub fn Member.setting_away(self, is_away: Bool) -> ExportCall<Preferences> {
  saved = @send(Server.account.me()).preferences
  Server.account.update(Edit.of(saved, Preferences { ..saved, is_away }))
}

pub fn hiring_team() -> Team {
  (mia, ann, bo, cy, di) =
    (member("mia", :manager), member("ann"), member("bo"), member("cy"), member("di"))
  skills: List<Skill> = [
    Skill { id: 1, name: "Coding", bar: "Writes working code.", judge_ids: [ann.id, bo.id, cy.id] },
    Skill { id: 2, name: "Design", judge_ids: [bo.id, cy.id] },
    Skill { id: 3, name: "Writing", judge_ids: [ann.id, di.id] },
  ]
  job = mia.send(Server.jobs.open(JobDetails { title: "Engineer", skills }))
  Team { mia, ann, bo, cy, di, job }
}

// The same people, on a job whose only skills are Coding (ann, bo, cy) and Design (ann, di).
pub fn two_skill_team() -> Team {
  team = hiring_team()
  team.edit_job(job => {
    job.skills.truncate(2)
    job.skills[1].judge_ids = [team.ann.id, team.di.id]
  })

  team
}

// The same people, on a job for Coding (ann, bo), Design (ann, cy) and Writing (ann). It comes with
// the ids of its candidates, Kim and Lee.
pub fn senior_team() -> (Team, Text, Text) {
  team = hiring_team()
  team.edit_job(job => {
    job.skills[0].judge_ids = [team.ann.id, team.bo.id]
    job.skills[1].judge_ids = [team.ann.id, team.cy.id]
    job.skills[2].judge_ids = [team.ann.id]
  })

  (team, team.add_candidate("Kim"), team.add_candidate("Lee"))
}

// The same people, on a job for Coding (ann, bo) and Design (ann, cy), with these marks. It comes
// with the ids of its candidates.
//
//            ann               bo
//     Kim    +Coding +Design   -Coding
//     Lee    +Coding -Design   +Coding
//     Pat    -Coding           -Coding
pub fn marked_team() -> (Team, Text, Text, Text) {
  (team, kim, lee) = senior_team()
  team.edit_job(job => job.skills.truncate(2))
  pat = team.add_candidate("Pat")
  team.ann.send(filing(kim, "+Coding +Design"))
  team.ann.send(filing(lee, "+Coding -Design"))
  team.ann.send(filing(pat, "-Coding"))
  team.bo.send(filing(kim, "-Coding"))
  team.bo.send(filing(lee, "+Coding"))
  team.bo.send(filing(pat, "-Coding"))
  (team, kim, lee, pat)
}

pub fn Team.details(self) -> JobDetails { @mia.send(Server.jobs.one(@job)).details }

pub fn Team.edit_job(self, change: fn(edit JobDetails)) {
  seen = @details()
  var changed = copy seen
  change(edit changed)
  _ = @mia.send(Server.jobs.update(@job, Edit.of(seen, changed)))
}

pub fn Team.add_candidate(self, name: Str) -> Text {
  @mia.send(Server.candidates.add(@job, Profile { name }))
}

// Adds a candidate who has passed every skill.
pub fn Team.judged_candidate(self, name: Str) -> Text {
  id = @add_candidate(name)
  @ann.send(filing(id, "+Coding +Writing"))
  @bo.send(filing(id, "+Design"))
  id
}

// Has Cy open a job whose one skill is judged by Bo and Di, and returns the id of its candidate.
pub fn Team.make_cy_a_manager(self) -> Text {
  signed_in("admin").send(Server.people.set_role(@cy.id, :manager))
  skills: List<Skill> = [Skill { id: 1, name: "Sauces", judge_ids: [@bo.id, @di.id] }]
  job = @cy.send(Server.jobs.open(JobDetails { title: "Chef", skills }))
  @cy.send(Server.candidates.add(job, Profile { name: "Pat" }))
}

pub fn Team.options(self, candidate_id: Str) -> Options {
  @mia.send(Server.decisions.options(candidate_id)) else panic("Mia is the manager")
}

pub fn Team.plan(self, candidate_id: Str) -> Plan {
  @mia.send(Server.follow_ups.plan(candidate_id)) else panic("interviews are open")
}

// Whom Mia's plan suggests, and what it leaves out, as in "bo Coding, held up Design Writing".
pub fn Team.panel(self, candidate_id: Str) -> Text {
  shown = @plan(candidate_id)
  var parts = shown.suggested.map(it => "{it.name} {it.skills.join(" ")}")
  if not shown.held_up.is_empty() { parts.push("held up {shown.held_up.join(" ")}") }
  if not shown.unstaffed.is_empty() { parts.push("nobody {shown.unstaffed.join(" ")}") }
  parts.join(", ")
}

// The call that moves a candidate on, from what Mia would see now.
pub fn Team.deciding(self, candidate_id: Str, next: Stage) -> ExportCall<()> {
  Server.decisions.decide(Seen.of(@options(candidate_id).basis), next, "")
}

// The call that files a scorecard. "+Coding -Design" passes Coding and fails Design.
pub fn filing(candidate_id: Str, verdicts: Str) -> ExportCall<()> {
  Server.scorecards.file(candidate_id, sheet(verdicts))
}

pub fn sheet(verdicts: Str) -> Sheet {
  lines = verdicts.words().list().map(word => SheetLine {
    skill: word[1..],
    verdict: if word.starts_with("+") { :passed } else { :failed },
  })

  Sheet { lines }
}

// The call that asks one interviewer to test some skills, such as "Coding Design".
pub fn asking(candidate_id: Str, judge: Member, skills: Str, due: Str = "") -> ExportCall<()> {
  seat = Seat { person_id: judge.id, skills: skills.words().list().map(name => Text(name)) }
  Server.requests.ask(candidate_id, [seat], time.Date.parse(due))
}
