// These tests break each rule in rules.stet on purpose. The mutations never do, so nothing else
// would notice if a rule were weakened or removed.
import time
import ../share/job_details { JobDetails }
import ../share/profile { Profile }
import ../share/stage { Stage }
import ./team { card }

fn sample_job() -> Job {
  skills: List<Skill> = [
    Skill { id: 1, name: "Coding", judge_ids: ["ann", "bo"] },
    Skill { id: 2, name: "Design", judge_ids: ["bo"] },
  ]
  Job { details: JobDetails { title: "Engineer", skills }, manager_id: "mia" }
}

fn sample_candidate() -> Candidate {
  Candidate { job_id: "job", profile: Profile { name: "Kim" } }
}

fn sample_state() -> State {
  var sample = State {}
  sample.jobs.insert("job", sample_job())
  sample.candidates.insert("kim", sample_candidate())
  sample
}

table role_of(user_id: Str) -> Role {
  "admin"        => :admin
  "mia" or "max" => :manager
  else           => :interviewer
}

// Returns the name of the rule that stops `user_id` from making this edit, or "" if none does.
fn broken_rule(user_id: Str, before: State = sample_state(), make_edit: fn(edit State)) -> Text {
  var after = copy before, tx = saved_state.fake_tx(user_id, Moment.epoch(), role_of(user_id).rank)
  make_edit(edit after)
  saved_state.run_rules(before, after, edit tx)
  if tx.broken_rule is some(rule) { "{rule.text()}" } else { "" }
}

fn edit_job(edit db: State, change: fn(edit Job)) { _ = db.jobs.update("job", change) }

test "an interviewer changes nobody's entry but their own" {
  ann = Colleague { name: "Ann" }
  expect broken_rule(each("ann", "mia"), db => db.colleagues.put("ann", ann)) == ""
  expect broken_rule("bo", db => db.colleagues.put("ann", ann)).contains("but their own")
}

test "nobody takes a current colleague's name" {
  rule = "nobody takes a current colleague's name"
  var before = sample_state()
  before.colleagues.put("ann", Colleague { name: "Ann" })
  before.colleagues.put("bo", Colleague { name: "Bo" })
  before.colleagues.put("cy", Colleague { name: "Cy", has_left: true })
  before.colleagues.put("leaver", Colleague { name: "ANN", has_left: true })

  id = each("new", "bo", "leaver")
  expect broken_rule("mia", before, db => db.colleagues.put(id, Colleague { name: "Cy" })) == ""
  expect broken_rule("mia", before, db => db.colleagues.put(id, Colleague { name: "ANN" })) == rule

  before.colleagues.put(id, Colleague { name: "Ann" })
  away = Colleague { name: "Ann", is_away: true }
  expect broken_rule(id, before, db => db.colleagues.put(id, away)) == ""
}

test "only its manager opens or changes a job" {
  expect broken_rule("mia", db => db.jobs.put("new", sample_job())) == ""
  expect broken_rule("mia", db => db.jobs.remove("job")).contains("only its manager")

  user = each("ann", "max", "admin")
  expect broken_rule(user, db => db.jobs.put("new", sample_job())).contains("only its manager")
  expect broken_rule(user, db => edit_job(edit db, job => { job.details.openings = 5 }))
    .contains("only its manager")
  expect broken_rule("cy", db => db.jobs.put("new", Job { ..sample_job(), manager_id: "cy" }))
    .contains("only its manager")
}

fn add_judge(edit db: State, at: Int, person_id: Str) {
  edit_job(edit db, job => job.details.skills[at].judge_ids.push(person_id))
}

test "nobody interviews for a job that they've managed" {
  rule = "nobody interviews for a job that they've managed"
  var before = sample_state()
  edit_job(edit before, job => { job.past_manager_ids = ["max", "moe"] })

  (manager, at) = (each("mia", "max", "moe"), each(0, 1))
  expect broken_rule("mia", before, db => add_judge(edit db, at, "cy")) == ""
  expect broken_rule("mia", before, db => add_judge(edit db, at, manager)) == rule

  to_bo = Job { ..sample_job(), manager_id: "bo", past_manager_ids: ["mia"] }
  expect broken_rule("admin", db => db.jobs.put("job", to_bo)) == rule
  from_bo = Job { ..sample_job(), past_manager_ids: ["bo"] }
  expect broken_rule("mia", db => db.jobs.put("new", from_bo)) == rule
}

test "a job lists nothing twice" {
  rule = "a job lists nothing twice"
  expect broken_rule("mia", db => add_judge(edit db, 1, "ann")) == ""
  expect broken_rule("mia", db => add_judge(edit db, each(0, 1), "bo")) == rule

  repeat = each(Skill { id: 1, name: "Golf" }, Skill { id: 3, name: "coding" })
  expect broken_rule("mia", db => edit_job(edit db, job => job.details.skills.push(repeat))) == rule
}

test "every new link gets its button" {
  rule = "every new link gets its button"
  good = Candidate {
    ..sample_candidate(),
    profile: Profile { name: "Kim", link: "https://x.example" },
  }

  bad = Candidate { ..good, profile: Profile { name: "Kim", link: "https://user@x.example" } }
  id = each("kim", "new")
  expect broken_rule("mia", db => db.candidates.put(id, good)) == ""
  expect broken_rule("mia", db => db.candidates.put(id, bad)) == rule
}

test "an admin can hand a job over, as long as its last manager is remembered" {
  handed = Job { ..sample_job(), manager_id: "max", past_manager_ids: ["mia"] }
  expect broken_rule("admin", db => db.jobs.put("job", handed)) == ""
  expect broken_rule("max", db => db.jobs.put("job", handed)).contains("only its manager")

  forgetful = Job { ..handed, past_manager_ids: [] }
  expect broken_rule("admin", db => db.jobs.put("job", forgetful)).contains("they've managed")
}

test "a candidate stays with one job, and only its manager changes them" {
  rule = "a candidate stays with one job, and only its manager changes them"
  expect broken_rule("mia", db => db.candidates.put("new", sample_candidate())) == ""
  expect broken_rule("max", db => db.candidates.put("new", sample_candidate())) == rule
  expect broken_rule("ann", db => db.candidates.remove("kim")) == rule

  moved = Candidate { ..sample_candidate(), job_id: "other" }
  expect broken_rule("mia", db => db.candidates.put("kim", moved)) == rule
}

fn set_scorecards(edit db: State, take filed: List<Scorecard>) {
  db.scorecards.put("kim", Private("kim", filed))
}

fn state_with(filed: [Scorecard]) -> State {
  var db = sample_state()
  set_scorecards(edit db, filed)
  db
}

test "interviewers add their own scorecards, and nobody changes one" {
  rule = "interviewers add their own scorecards, and nobody changes one"
  before = state_with([card("ann", "+Coding")])
  expect broken_rule("bo", before, db => db.add_scorecard("kim", card("bo", "-Coding"))) == ""
  expect broken_rule("ann", before, db => db.add_scorecard("kim", card("bo", "-Coding"))) == rule
  expect broken_rule("mia", before, db => db.add_scorecard("kim", card("mia", "-Coding"))) == rule
  expect broken_rule("ann", before, db => set_scorecards(edit db, [card("ann", "-Coding")])) == rule
  expect broken_rule(each("ann", "mia"), before, db => db.scorecards.remove("kim")) == rule

  rewritten = [card("ann", "-Coding"), card("bo", "-Coding")]
  expect broken_rule("bo", before, db => set_scorecards(edit db, rewritten)) == rule
}

test "nobody marks a candidate's skill twice" {
  before = state_with([card("ann", "+Coding")])
  expect broken_rule("ann", before, db => db.add_scorecard("kim", card("ann", "+Design"))) == ""
  expect broken_rule("ann", before, db => db.add_scorecard("kim", card("ann", "+coding")))
    .contains("twice")
}

// A decision on Kim with this record, or with none.
fn decision(to: Stage, record: List<RecordedSkill>?) -> Decision {
  Decision {
    stage: to,
    manager_id: "mia",
    at: Moment.epoch(),
    reason: "",
    record: record.map(it => Private("kim", it)),
  }
}

fn true_record(db: State, id: Str) -> List<RecordedSkill> {
  decision_records.record_of(sample_job().details.skills, unsealed(db.scorecards.get(id)))
}

fn set_stage(edit db: State, id: Str, to: Stage) {
  (candidate, made) =
    (db.candidates.get(id) else sample_candidate(), decision(to, true_record(db, id)))
  db.record_decision(id, candidate, made)
}

// The rule that stops Kim, whose skills have all been judged, from making this move.
fn rule_against(from: Stage, to: Stage) -> Text {
  var before = state_with([card("bo", "+Coding +Design")])
  set_stage(edit before, "kim", from)
  broken_rule("mia", before, db => set_stage(edit db, "kim", to))
}

test "nobody is hired without an offer" {
  rule = "nobody is hired without an offer"
  expect rule_against(:offered, :hired) == ""
  expect rule_against(each(:interviewing, :declined, :withdrawn), :hired) == rule
  expect broken_rule("mia", db => set_stage(edit db, each("kim", "new"), :hired)) == rule
}

fn stages_after(from: Stage) -> Text {
  Stage.all
    .filter(to => to != from and rule_against(from, to) == "")
    .map(to => Text(to.name))
    .join(" ")
}

test "a candidate moves one stage at a time" {
  expect broken_rule("mia", db => set_stage(edit db, "kim", :withdrawn)) == ""
  expect rule_against(:declined, :offered).contains("one stage")

  expect stages_after(:interviewing) == "offered declined withdrawn"
  expect stages_after(:offered) == "interviewing hired withdrawn"
  expect stages_after(:hired) == "withdrawn"
  expect stages_after(each(:declined, :withdrawn)) == "interviewing"
}

test "a candidate who holds an offer can't be erased" {
  var before = sample_state()
  set_stage(edit before, "kim", :offered)
  expect broken_rule("mia", before, db => db.candidates.remove("kim")).contains("one stage")
}

test "no offer or decline while a skill lacks a qualified mark" {
  next = each(Stage.offered, Stage.declined)
  (by_ann, by_bo) =
    (state_with([card("ann", "+Coding +Design")]), state_with([card("bo", "+Coding -Design")]))
  expect broken_rule("mia", by_bo, db => set_stage(edit db, "kim", next)) == ""
  expect broken_rule("mia", by_bo, db => set_stage(edit db, "new", next)).contains("qualified mark")
  expect broken_rule("mia", by_ann, db => set_stage(edit db, "kim", next))
    .contains("qualified mark")
}

test "each offer or decline has a true record" {
  rule = "each offer or decline has a true record"
  before =
    state_with([card("ann", "+Design"), card("bo", "+Coding +Design"), card("ann", "-Coding")])
  (kim, next) = (sample_candidate(), each(Stage.offered, Stage.declined))
  var record = true_record(before, "kim")
  expect broken_rule("mia", before, db => db.record_decision("kim", kim, decision(next, record)))
    == ""
  expect broken_rule("mia", before, db => db.record_decision("kim", kim, decision(next, none)))
    == rule
  expect broken_rule("mia", before, db => db.candidates.put("kim", Candidate {
    ..kim,
    stage: next,
  })) == rule

  match each(0..6) {
    0 => record.truncate(1)
    1 => record[0].marks.truncate(1)
    2 => record[0].marks[1].is_counted = true
    3 => record[0].marks[1].verdict = :passed
    4 => record[0].marks[1].author_id = "cy"
    else => record[1].tally.passes = 2
  }

  expect broken_rule("mia", before, db => db.record_decision("kim", kim, decision(next, record)))
    == rule
}

test "nobody changes a decision or its record" {
  var before = state_with([card("bo", "+Coding +Design")])
  for next in [Stage.offered, :hired] { set_stage(edit before, "kim", next) }
  var kim = before.candidates.get("kim") else never
  kim.profile.headline = "Starts in May"
  expect broken_rule("mia", before, db => db.candidates.put("kim", kim)) == ""

  match each(0..4) {
    0 => kim.history[0] = decision(:offered, none)
    1 => kim.history[0] = decision(:offered, true_record(sample_state(), "kim"))
    2 => kim.history.reverse()
    else => kim.history.clear()
  }

  expect broken_rule("mia", before, db => db.candidates.put("kim", kim))
    == "nobody changes a decision or its record"
}

test "offers never outnumber the openings" {
  rule = "offers never outnumber the openings"
  var before = state_with([card("bo", "+Coding +Design")])
  set_stage(edit before, "lee", each(Stage.offered, Stage.hired))
  expect broken_rule("mia", before, db => set_stage(edit db, "kim", :offered)) == rule

  edit_job(edit before, job => { job.details.openings = 2 })
  expect broken_rule("mia", before, db => set_stage(edit db, "kim", :offered)) == ""
  set_stage(edit before, "kim", :offered)
  expect broken_rule("mia", before, db => edit_job(edit db, job => { job.details.openings = 1 }))
    == rule
}

test "only a job's own offers and hires take up its openings" (rows: List<(Stage, Bool)>) {
  var before = state_with([card("bo", "+Coding +Design")]), taken = 0
  before.jobs.insert("job2", sample_job())  // One id begins with the other.
  for at, (reached, is_ours) in rows[..min(rows.size, 20)] {
    job_id = if is_ours { "job" } else { "job2" }
    before.candidates.put("c{at}", Candidate { ..sample_candidate(), job_id, stage: reached })
    if is_ours and reached is :offered | :hired { taken += 1 }
  }

  for openings in max(taken, 1)..=taken + 1 {
    edit_job(edit before, job => { job.details.openings = openings })
    expect broken_rule("mia", before, db => set_stage(edit db, "kim", :offered))
      == if openings > taken { "" } else { "offers never outnumber the openings" }
  }
}

test "only a job's manager asks for an interview" {
  request = Request { skills: ["Coding"], due: none }
  expect broken_rule("mia", db => db.requests.put(("kim", "bo"), request)) == ""
  expect broken_rule(each("bo", "max"), db => db.requests.put(("kim", "bo"), request))
    .contains("asks for")
}

test "anyone else's change can only shorten a request" {
  var before = sample_state()
  before.requests.put(("kim", "bo"), Request { skills: ["Coding", "Design"], due: none })
  shorter = Request { skills: ["Design"], due: none }
  expect broken_rule("ann", before, db => db.requests.put(("kim", "bo"), shorter)) == ""

  other = each(
    Request { skills: ["Design", "Golf"], due: none },
    Request { ..shorter, due: time.Date.parse("2027-03-05") },
  )
  expect broken_rule("ann", before, db => db.requests.put(("kim", "bo"), other))
    .contains("asks for")
}

fn ask_bo(edit db: State, candidate_id: Str, take skills: List<SkillName>) {
  db.requests.put((candidate_id, "bo"), Request { skills, due: none })
}

test "no request is made or enlarged beyond its job's limit on skills" {
  rule = "no request is made or enlarged beyond its job's limits"
  var before = sample_state()
  edit_job(edit before, job => { job.details.skill_limit = 1 })
  expect broken_rule("mia", before, db => ask_bo(edit db, "kim", ["Coding"])) == ""
  expect broken_rule("mia", before, db => ask_bo(edit db, "kim", ["Coding", "Design"])) == rule

  ask_bo(edit before, "kim", ["Coding", "Design", "Golf"])
  expect broken_rule("mia", before, db => ask_bo(edit db, "kim", ["Coding", "Design"])) == ""
  expect broken_rule("mia", before, db => ask_bo(edit db, "kim", ["Coding", "Chess"])) == rule
}

test "no request is made beyond its job's limit on requests" {
  var before = sample_state()
  edit_job(edit before, job => { job.details.request_limit = 1 })
  before.candidates.put("lee", sample_candidate())
  before.candidates.put("pat", Candidate { ..sample_candidate(), job_id: "job2" })
  ask_bo(edit before, "pat", ["Coding"])
  expect broken_rule("mia", before, db => ask_bo(edit db, "kim", ["Coding"])) == ""

  ask_bo(edit before, "lee", ["Coding"])
  expect broken_rule("mia", before, db => ask_bo(edit db, "kim", ["Coding"])).contains("limits")
  ask_bo(edit before, "kim", ["Coding"])
  expect broken_rule("mia", before, db => ask_bo(edit db, "kim", ["Coding", "Design"])) == ""
}

const turned_down = OptOut { kind: :turned_down, reason: "Busy" }
const stood_aside = OptOut { kind: :stood_aside, reason: "My cousin" }

test "nobody says no in another's name" {
  no = each(turned_down, stood_aside)
  expect broken_rule("bo", db => db.opt_outs.put(("kim", "bo"), no)) == ""
  expect broken_rule(each("ann", "mia", "admin"), db => db.opt_outs.put(("kim", "bo"), no))
    == "nobody says no in another's name"
}

test "a turn-down goes only with a new request, or with its candidate" {
  var before = sample_state()
  set_stage(edit before, "kim", :withdrawn)
  before.opt_outs.put(("kim", "bo"), turned_down)
  expect broken_rule(each("bo", "mia"), before, db => db.opt_outs.remove(("kim", "bo")))
    .contains("a no lasts")

  is_erased = each(true, false)
  expect broken_rule("mia", before, db => {
    db.opt_outs.remove(("kim", "bo"))
    if is_erased { db.candidates.remove("kim") } else { ask_bo(edit db, "kim", ["Coding"]) }
  }) == ""
}

test "nobody undoes or rewords standing aside" {
  var before = sample_state()
  before.opt_outs.put(("kim", "bo"), stood_aside)
  other = each(turned_down, OptOut { ..stood_aside, reason: "" })
  expect broken_rule("bo", before, db => db.opt_outs.put(("kim", "bo"), other))
    .contains("a no lasts")
  expect broken_rule("mia", before, db => {
    db.opt_outs.remove(("kim", "bo"))
    ask_bo(edit db, "kim", ["Coding"])
  }).contains("a no lasts")
}

// Each of these people has a way to bring Bo and Kim together.
fn involve_bo(edit db: State, user_id: Str) {
  match user_id {
    "mia" => ask_bo(edit db, "kim", ["Coding"])
    "bo" => db.add_scorecard("kim", card("bo", "+Coding"))
    else => edit_job(edit db, job => { (job.manager_id, job.past_manager_ids) = ("bo", ["mia"]) })
  }
}

test "nobody is asked for, marks or manages someone they stood aside from, in either order" {
  rule = "nobody is asked for, marks or manages someone they stood aside from"
  user = each("mia", "bo", "admin")
  var before = sample_state()
  if user == "admin" {
    edit_job(edit before, job => {
      for edit skill in job.details.skills { skill.judge_ids.clear() }
    })
  }

  expect broken_rule(user, before, db => involve_bo(edit db, user)) == ""
  var involved = copy before
  involve_bo(edit involved, user)
  expect broken_rule("bo", involved, db => db.opt_outs.put(("kim", "bo"), stood_aside)) == rule

  before.opt_outs.put(("kim", "bo"), stood_aside)
  expect broken_rule(user, before, db => involve_bo(edit db, user)) == rule
}
