// What the tests share. A scene starts from `hiring_team`, in which Mia manages a job with one
// opening, no limits and no candidates, and Ann, Bo, Cy and Di are her colleagues. Beneath
// this are the starter's helpers: `play` in main.tests, and those for accounts in account.tests and
// people.tests.
import calls { Edit, ExportCall, Seen }
import test_tabs { BrowserTab, css }
import time
import server/scenarios { TestClient }
import ../share/job_details { JobDetails, Skill }
import ../share/marks { Sheet, SheetLine }
import ../share/profile { Profile }
import ../share/roles { Role }
import ../share/stage { Stage }
import ./account { Preferences, signed_in }
import ./board
import ./candidates
import ./decisions { Options }
import ./follow_ups { Plan }
import ./handover
import ./jobs
import ./people { invited }
import ./records { Scorecard }
import ./requests { Seat }
import ./scorecards

// ## People

pub data Member { id: Text, client: TestClient }

pub fn member(name: Str, role: Role = :interviewer) -> Member {
  (client, id) = invited(name, role)
  Member { id, client }
}

pub fn Member.send<T: Owned>(self, call: ExportCall<T>) -> T { @client.send(call) }
pub fn Member.open_tab(self, address: Str) -> BrowserTab { @client.open_tab(address) }

// What the person is told when the server refuses their call, or "" if it doesn't.
pub fn Member.refusal<T: Owned>(self, call: ExportCall<T>) -> Text {
  _ = @send(call) catch error { return "{error.message}" }
  ""
}

pub fn Member.preferences(self) -> Preferences { @send(Server.account.me()).preferences }

pub fn Member.renaming(self, name: Str) -> ExportCall<Preferences> {
  saved = @preferences()
  Server.account.update(Edit.of(saved, Preferences { ..saved, name }))
}

pub fn Member.setting_away(self, is_away: Bool) -> ExportCall<Preferences> {
  saved = @preferences()
  Server.account.update(Edit.of(saved, Preferences { ..saved, is_away }))
}

// ## The job

pub data Team { mia: Member, ann: Member, bo: Member, cy: Member, di: Member, job: Text }

// Who is qualified for what. A scene can pass `hiring_team` one of these, or write its own.
pub const usual_skills = "Coding: ann bo cy, Design: bo cy, Writing: ann di"
pub const two_skills = "Coding: ann bo cy, Design: ann di"
pub const ann_judges_all = "Coding: ann bo, Design: ann cy, Writing: ann"

pub fn hiring_team(who_judges: Str = usual_skills) -> Team {
  (mia, ann, bo, cy, di) =
    (member("mia", :manager), member("ann"), member("bo"), member("cy"), member("di"))
  ids = Map.of([("ann", ann), ("bo", bo), ("cy", cy), ("di", di)], it => (Text(it.0), it.1.id))
  var skills = List<Skill>()
  for entry in who_judges.split(',') {
    (name, some(judges)) = entry.trim().cut(':') else panic("a colon follows each skill")
    judge_ids = judges.words().list().map(it => Text(ids.get(it) else panic("no such colleague")))
    skills.push(Skill { id: skills.size + 1, name, bar: "Does it unaided.", judge_ids })
  }

  job = mia.send(Server.jobs.open(JobDetails { title: "Engineer", skills }))
  Team { mia, ann, bo, cy, di, job }
}

pub fn Team.details(self) -> JobDetails { @mia.send(Server.jobs.one(@job)).details }

pub fn Team.edit_job(self, change: fn(edit JobDetails)) {
  seen = @details()
  var changed = copy seen
  change(edit changed)
  _ = @mia.send(Server.jobs.update(@job, Edit.of(seen, changed)))
}

// Has Cy open a job whose one skill is judged by Bo and Di, and returns the id of its candidate.
pub fn Team.make_cy_a_manager(self) -> Text {
  signed_in("admin").send(Server.people.set_role(@cy.id, :manager))
  skills: List<Skill> = [Skill { id: 1, name: "Sauces", judge_ids: [@bo.id, @di.id] }]
  job = @cy.send(Server.jobs.open(JobDetails { title: "Chef", skills }))
  @cy.send(Server.candidates.add(job, Profile { name: "Pat" }))
}

// On a job's form, qualifies someone for the skill at that position.
pub fn pick_judge(tab: BrowserTab, skill_number: Int, name: Str) {
  tab.type("Qualified to judge skill {skill_number}", name)
  tab.click(css("[role=option]", text: name))
}

// ## Its candidates

// Each interviewer who is given marks, as in `ann: "+Coding -Design"`, files them, in this order.
pub fn Team.add_candidate(self, name: Str, ann: Str = "", bo: Str = "", cy: Str = "") -> Text {
  id = @mia.send(Server.candidates.add(@job, Profile { name }))
  for (judge, verdicts) in [(@ann, ann), (@bo, bo), (@cy, cy)] {
    if not verdicts.is_empty() { judge.send(filing(id, verdicts)) }
  }

  id
}

// Adds a candidate who has passed each of the usual skills.
pub fn Team.judged_candidate(self, name: Str) -> Text {
  @add_candidate(name, ann: "+Coding +Writing", bo: "+Design")
}

// Adds Kim, on whose Coding Ann and Bo disagree, and asks Cy for it. It's for `two_skills`.
pub fn Team.add_tie_for_cy(self) -> Text {
  kim = @add_candidate("Kim", ann: "+Coding +Design", bo: "-Coding")
  @mia.send(asking(kim, @cy, "Coding"))
  kim
}

// Gives the usual job three openings, a candidate in each of the manager's lanes, and one who has
// withdrawn.
pub fn Team.fill_every_lane(self) {
  @edit_job(job => { job.openings = 3 })
  _ = @add_candidate("Gap", ann: "+Coding", bo: "-Coding -Design")

  pending = @add_candidate("Pending")
  @mia.send(asking(pending, @cy, "Coding Design", due: "2027-03-09"))
  @mia.send(asking(pending, @di, "Writing", due: "2027-03-05"))

  @cy.send(filing(@judged_candidate("Tied"), "-Design"))
  @mia.send(@deciding(@judged_candidate("Star"), :offered))
  @mia.send(@deciding(@add_candidate("Gone"), :withdrawn))
}

pub fn Team.candidate_id(self, name: Str) -> Text {
  cards = @mia.send(Server.board.cards(@job))
  cards.first_where(it => it.name == name)?.id else panic("no such candidate")
}

pub fn Team.options(self, candidate_id: Str) -> Options {
  @mia.send(Server.decisions.options(candidate_id)) else panic("Mia is the manager")
}

pub fn Team.plan(self, candidate_id: Str) -> Plan {
  @mia.send(Server.follow_ups.plan(candidate_id)) else panic("interviews are open")
}

// Whom Mia's plan suggests, and what it leaves out, as in "bo Coding, held up Design Writing".
pub fn Team.panel(self, candidate_id: Str) -> Text {
  shown = @plan(candidate_id)
  var parts = shown.suggested.map(it => "{it.name} {it.skills.join(" ")}")
  if not shown.held_up.is_empty() { parts.push("held up {shown.held_up.join(" ")}") }
  if not shown.unstaffed.is_empty() { parts.push("nobody {shown.unstaffed.join(" ")}") }
  parts.join(", ")
}

// ## Calls, for a scene to send as whoever it likes

// The call that moves a candidate on, from what Mia would see now.
pub fn Team.deciding(self, candidate_id: Str, next: Stage) -> ExportCall<()> {
  Server.decisions.decide(Seen.of(@options(candidate_id).basis), next, "")
}

// The call that files a scorecard. "+Coding -Design" passes Coding and fails Design.
pub fn filing(candidate_id: Str, verdicts: Str) -> ExportCall<()> {
  Server.scorecards.file(candidate_id, sheet(verdicts))
}

// The call that asks one interviewer to test some skills, such as "Coding Design".
pub fn asking(candidate_id: Str, judge: Member, skills: Str, due: Str = "") -> ExportCall<()> {
  seat = Seat { person_id: judge.id, skills: skills.words().list().map(name => Text(name)) }
  Server.requests.ask(candidate_id, [seat], time.Date.parse(due))
}

// The call that hands over the newest job, from what `admin` would see now.
pub fn giving(admin: Member, to: Member) -> ExportCall<()> {
  Server.handover.give(Seen.of(admin.send(Server.handover.assignments())[0]), to.id)
}

// ## Scorecards

// One as it's saved, for tests that have no server.
pub fn card(author_id: Str, verdicts: Str) -> Scorecard {
  Scorecard { author_id, filed_at: Moment.epoch(), marks: sheet(verdicts).marks() }
}

fn sheet(verdicts: Str) -> Sheet {
  lines = verdicts.words().list().map(word => SheetLine {
    skill: word[1..],
    verdict: if word.starts_with("+") { :passed } else { :failed },
  })

  Sheet { lines }
}
