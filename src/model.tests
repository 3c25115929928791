// Plays generated steps on the server, and on a plain model of NOTES.md that calls none of the
// server's code. The proofs say what's never saved or shown. This also checks that every fair step
// is taken, and that marks, requests and offers stay right as the job changes under them.
import server/scenarios
import ../share/stage { Stage }
import ./board
import ./decisions { PastMark }
import ./follow_ups { Plan }
import ./main { play }
import ./opt_outs
import ./pass_rates { PassRate }
import ./scorecards
import ./team { Member, Team, asking, filing, hiring_team }

with scenarios

// There are few of each, so that steps often meet.
type Judge = ann | bo | cy
type Hopeful = kim | lee

table Topic | title: Str {
  coding    | "Coding"
  design    | "Design"
}

type Step =
  | mark(Vote)
  | ask(Judge, Hopeful, Topic)
  | decide(Hopeful, Stage)
  | toggle_qualified(Judge, Topic)
  | toggle_second_opening
  | staff(Staffing)

// A limit is either 1 or none.
type Staffing =
  | turn_down(Judge, Hopeful)
  | stand_aside(Judge, Hopeful)
  | toggle_away(Judge)
  | toggle_skill_limit
  | toggle_request_limit

data Vote { judge: Judge, hopeful: Hopeful, topic: Topic, is_pass: Bool }

// Where a candidate stood at an offer or a decline. Both lists are in Topic's order.
data Record { hopeful: Hopeful, tallies: List<(Int, Int)>, marks: List<List<PastMark>> }

data Model {
  qualified: List<(Judge, Topic)> = [
    (:ann, :coding), (:bo, :coding), (:cy, :coding), (:bo, :design), (:cy, :design),
  ],
  openings: Int = 1,
  stages: List<Stage> = [:interviewing, :interviewing],
  votes: List<Vote> = [],
  asked: List<(Judge, Hopeful, Topic)> = [],
  records: List<Record> = [],  // newest first
  turned_down: List<(Judge, Hopeful)> = [],
  stood_aside: List<(Judge, Hopeful)> = [],
  is_away: List<Bool> = [false, false, false],
  has_skill_limit: Bool = false,
  has_request_limit: Bool = false,
}

fn Model.is_on_team(self, judge: Judge) -> Bool { @qualified.any(it => it.0 == judge) }

fn Model.may_mark(self, judge: Judge, hopeful: Hopeful, topic: Topic) -> Bool {
  @is_on_team(judge)
    and @stages[Int(hopeful)] is :interviewing
    and not @stood_aside.has((judge, hopeful))
    and not @votes.any(it => (it.judge, it.hopeful, it.topic) == (judge, hopeful, topic))
}

// Whether a mark counts, if it comes after the `earlier` ones.
fn Model.counts(self, earlier: [Vote], judge: Judge, hopeful: Hopeful, topic: Topic) -> Bool {
  theirs = earlier.filter(it => it.hopeful == hopeful)
  had_filed = theirs.any(it => it.judge == judge)
  was_marked =
    theirs.any(it => it.judge != judge and it.topic == topic and @qualified.has((it.judge, topic)))
  @qualified.has((judge, topic)) and not (had_filed and was_marked)
}

fn Model.marks(self, hopeful: Hopeful, topic: Topic) -> List<PastMark> {
  var marks = List<PastMark>()
  for at, vote in @votes {
    if vote.hopeful != hopeful or vote.topic != topic { continue }
    marks.push(PastMark {
      author: vote.judge.name,
      verdict: if vote.is_pass { :passed } else { :failed },
      is_counted: @counts(@votes[..at], vote.judge, hopeful, topic),
    })
  }

  marks
}

fn Model.tally(self, hopeful: Hopeful, topic: Topic) -> (Int, Int) {
  counted = @marks(hopeful, topic).filter(it => it.is_counted)
  (counted.count(it => it.verdict is :passed), counted.count(it => it.verdict is :failed))
}

// How many of these judges' counted marks are passes, and how many aren't, over these candidates.
fn Model.pass_rate(self, topic: Topic, judges: [Judge], hopefuls: [Hopeful]) -> PassRate {
  counted = hopefuls
    .flat_map(it => @marks(it, topic))
    .filter(mark => mark.is_counted and judges.any(it => it.name == mark.author))
  PassRate {
    passes: counted.count(it => it.verdict is :passed),
    failures: counted.count(it => it.verdict is :failed),
  }
}

fn Model.record(self, hopeful: Hopeful) -> Record {
  Record {
    hopeful,
    tallies: Topic.all.map(it => @tally(hopeful, it)),
    marks: Topic.all.map(it => @marks(hopeful, it)),
  }
}

fn Model.offers(self) -> Int { @stages.count(it => it is :offered | :hired) }

fn Model.may_move(self, hopeful: Hopeful, to: Stage) -> Bool {
  from = @stages[Int(hopeful)]
  is_judged = Topic.all.all(topic => @tally(hopeful, topic) != (0, 0))
  match to {
    :offered => from is :interviewing and is_judged and @offers() < @openings
    :declined => from is :interviewing and is_judged
    :hired => from is :offered
    :withdrawn => from is :interviewing | :offered | :hired
    :interviewing => from is :offered | :declined | :withdrawn
  }
}

// Whether they could be asked, if there were no limits.
fn Model.is_able(self, judge: Judge, hopeful: Hopeful, topic: Topic) -> Bool {
  @may_mark(judge, hopeful, topic)
    and @counts(@votes, judge, hopeful, topic)
    and not @is_away[Int(judge)]
}

fn Model.is_asked(self, judge: Judge, hopeful: Hopeful) -> Bool {
  @asked.any(it => (it.0, it.1) == (judge, hopeful))
}

fn Model.has_room(self, judge: Judge, hopeful: Hopeful) -> Bool {
  if @is_asked(judge, hopeful) { return not @has_skill_limit }
  not (@has_request_limit and @asked.any(it => it.0 == judge))
}

fn Model.apply_staffing(edit self, step: Staffing) -> Bool {
  match step {
    :turn_down(judge, hopeful) => {
      if not @is_asked(judge, hopeful) { return false }
      @turned_down.push((judge, hopeful))
      @asked.retain(it => (it.0, it.1) != (judge, hopeful))
    }
    :stand_aside(judge, hopeful) => {
      if not Topic.all.all(topic => @may_mark(judge, hopeful, topic)) { return false }
      @stood_aside.push((judge, hopeful))
      @turned_down.retain(it => it != (judge, hopeful))
      @asked.retain(it => (it.0, it.1) != (judge, hopeful))
    }
    :toggle_away(judge) => {
      @is_away[Int(judge)] = not @is_away[Int(judge)]
      @asked.retain(it => it.0 != judge)
    }
    :toggle_skill_limit => @has_skill_limit = not @has_skill_limit
    :toggle_request_limit => @has_request_limit = not @has_request_limit
  }

  true
}

// Returns whether the step is allowed.
fn Model.apply(edit self, step: Step) -> Bool {
  match step {
    :mark(vote) => {
      if not @may_mark(vote.judge, vote.hopeful, vote.topic) { return false }
      @votes.push(vote)
      @asked.retain(it => (it.0, it.1) != (vote.judge, vote.hopeful))
    }
    :ask(judge, hopeful, topic) => {
      if not @is_able(judge, hopeful, topic) { return false }
      if not @asked.has((judge, hopeful, topic)) and not @has_room(judge, hopeful) { return false }
      @turned_down.retain(it => it != (judge, hopeful))
      @asked.push((judge, hopeful, topic))
    }
    :decide(hopeful, to) => {
      if not @may_move(hopeful, to) { return false }
      @stages[Int(hopeful)] = to
      if to is :offered | :declined { @records.insert(0, @record(hopeful)) }
      @asked.retain(it => it.1 != hopeful)
    }
    :toggle_qualified(judge, topic) => {
      if @qualified.find((judge, topic)) is some(at) {
        _ = @qualified.remove(at)
      } else {
        @qualified.push((judge, topic))
      }
    }
    :toggle_second_opening => {
      if @offers() == 2 { return false }
      @openings = 3 - @openings
    }
    :staff(change) => return @apply_staffing(change)
  }

  @asked = @asked.filter(it => @counts(@votes, it.0, it.1, it.2))
  true
}

// ## The same steps, on the server

// The members are in Judge's order, and the candidates' ids in Hopeful's.
data Cast { team: Team, members: List<Member>, ids: List<Text> }

fn Cast.new() -> Cast {
  team = hiring_team("Coding: ann bo cy, Design: bo cy")
  Cast {
    team,
    members: [team.ann, team.bo, team.cy],
    ids: [team.add_candidate("Kim"), team.add_candidate("Lee")],
  }
}

fn Cast.send(self, step: Step) {
  match step {
    :mark(Vote { judge, hopeful, topic, is_pass }) => {
      sign = if is_pass { "+" } else { "-" }
      @members[Int(judge)].send(filing(@ids[Int(hopeful)], "{sign}{topic.title}"))
    }
    :ask(judge, hopeful, topic) =>
      @team.mia.send(asking(@ids[Int(hopeful)], @members[Int(judge)], topic.title))
    :decide(hopeful, to) => @team.mia.send(@team.deciding(@ids[Int(hopeful)], to))
    :toggle_qualified(judge, topic) => @team.edit_job(job => {
      id = @members[Int(judge)].id
      edit listed = job.skills[Int(topic)].judge_ids
      if listed.find(id) is some(at) { _ = listed.remove(at) } else { listed.push(id) }
    })
    :toggle_second_opening => @team.edit_job(job => { job.openings = 3 - job.openings })
    :staff(change) => @send_staffing(change)
  }
}

fn Cast.send_staffing(self, step: Staffing) {
  match step {
    :turn_down(judge, hopeful) =>
      @members[Int(judge)].send(Server.opt_outs.turn_down(@ids[Int(hopeful)], ""))
    :stand_aside(judge, hopeful) =>
      @members[Int(judge)].send(Server.opt_outs.stand_aside(@ids[Int(hopeful)], ""))
    :toggle_away(judge) => {
      person = @members[Int(judge)]
      _ = person.send(person.setting_away(not person.preferences().is_away))
    }
    :toggle_skill_limit => @team.edit_job(job => {
      job.skill_limit = if job.skill_limit is none { 1 } else { none }
    })
    :toggle_request_limit => @team.edit_job(job => {
      job.request_limit = if job.request_limit is none { 1 } else { none }
    })
  }
}

// Compares the stage and the tallies on someone's board.
fn Cast.check_card(self, model: Model, reader: Member, hopeful: Hopeful, is_open: Bool) {
  card = copy reader.send(Server.board.cards(@team.job))[Int(hopeful)]
  expect card.is_interviewing == (model.stages[Int(hopeful)] is :interviewing)
  if is_open {
    expect card.stage == model.stages[Int(hopeful)]
    expect (card.tallies else []).map(it => (Int(it.passes), Int(it.failures)))
      == Topic.all.map(topic => model.tally(hopeful, topic))
  } else {
    expect card.stage is none and card.tallies is none
  }
}

// The manager is offered just the people whose marks would count, and her card agrees with the
// plan.
fn Cast.check_plan(self, model: Model, hopeful: Hopeful) {
  found = @team.mia.send(Server.follow_ups.plan(@ids[Int(hopeful)]))
  card = copy @team.mia.send(Server.board.cards(@team.job))[Int(hopeful)]
  expect card.held_up == (found?.held_up else []) and card.unstaffed == (found?.unstaffed else [])

  plan = found else return
  for judge in Judge.all {
    offered = plan.askable.first_where(it => it.person_id == @members[Int(judge)].id)
    topics = Topic.all.filter(topic => model.is_able(judge, hopeful, topic))
    expect (offered?.skills.join(" ") else "") == topics.map(it => Text(it.title)).join(" ")
  }

  check_panel(model, hopeful, plan)
}

// It can be asked as it stands, and each skill that's then left is reported for the right reason.
fn check_panel(model: Model, hopeful: Hopeful, plan: Plan) {
  var after = copy model
  for person in plan.suggested {
    judge = Judge.from_name(person.name) else never
    expect not model.turned_down.has((judge, hopeful))
    for topic in Topic.all.filter(it => person.skills.has(it.title)) {
      expect after.apply(:ask(judge, hopeful, topic))
    }
  }

  for topic in Topic.all {
    (passes, failures) = model.tally(hopeful, topic)
    is_left = passes == failures and not after.asked.any(it => (it.1, it.2) == (hopeful, topic))
    willing = Judge.all.filter(
      it => model.is_able(it, hopeful, topic) and not model.turned_down.has((it, hopeful))
    )
    expect plan.unstaffed.has(topic.title) == (is_left and willing.is_empty())
    expect plan.held_up.has(topic.title) == (is_left and not willing.is_empty())
    expect not (is_left and willing.any(it => after.has_room(it, hopeful)))
  }
}

// The reader is shown just what these judges have said.
fn Cast.check_opt_outs(self, model: Model, reader: Member, hopeful: Hopeful, judges: [Judge]) {
  shown = reader.send(Server.opt_outs.of(@ids[Int(hopeful)]))
  expect shown.map(it => "{it.name} {it.kind.name}").sorted() == judges.filter_map(it => {
    if model.stood_aside.has((it, hopeful)) { return "{it.name} stood_aside" }
    if model.turned_down.has((it, hopeful)) { "{it.name} turned_down" } else { none }
  })
}

fn Cast.check_records(self, model: Model, hopeful: Hopeful) {
  options = @team.options(@ids[Int(hopeful)])
  shown = options.history.filter_map(it => it.record).map(skills => Record {
    hopeful,
    tallies: skills.map(it => (Int(it.tally.passes), Int(it.tally.failures))),
    marks: skills.map(it => it.marks),
  })

  kept = model.records.filter(it => it.hopeful == hopeful)
  expect shown == kept

  has_offer = model.stages[Int(hopeful)] is :offered | :hired
  expect options.since_offer.size
    == Topic.all.count(it => has_offer and kept[0].tallies[Int(it)] != model.tally(hopeful, it))
}

fn Cast.check(self, model: Model, hopeful: Hopeful) {
  @check_card(model, @team.mia, hopeful, true)
  @check_plan(model, hopeful)
  @check_records(model, hopeful)
  @check_opt_outs(model, @team.mia, hopeful, Judge.all)
  for judge in Judge.all.filter(it => model.is_on_team(it)) {
    reader = @members[Int(judge)]
    has_filed = model.votes.any(it => it.judge == judge and it.hopeful == hopeful)
    @check_card(model, reader, hopeful, has_filed)
    @check_opt_outs(model, reader, hopeful, [judge])

    asked = Topic.all.filter(topic => model.asked.has((judge, hopeful, topic)))
    part = reader.send(Server.scorecards.my_part(@ids[Int(hopeful)]))
    expect (part?.request?.skills.join(" ") else "") == asked.map(it => Text(it.title)).join(" ")
  }
}

fn Cast.check_figures(self, model: Model, reader: Member, hopefuls: [Hopeful]) {
  shown = reader.send(Server.pass_rates.of(@team.job))
  for topic in Topic.all {
    rates = shown[Int(topic)]
    expect rates.skill == topic.title and rates.team == model.pass_rate(topic, Judge.all, hopefuls)
    for judge in Judge.all {
      own = rates.judges.filter(it => it.person_id == @members[Int(judge)].id).map(it => it.rate)
      if model.qualified.has((judge, topic)) {
        expect own == [model.pass_rate(topic, [judge], hopefuls)]
      } else {
        expect own.is_empty()
      }
    }
  }
}

// The manager's cover every candidate, and an interviewer's those whom they've filed for.
fn Cast.check_pass_rates(self, model: Model) {
  @check_figures(model, @team.mia, Hopeful.all)
  for judge in Judge.all.filter(it => model.is_on_team(it)) {
    filed_for = Hopeful.all.filter(
      hopeful => model.votes.any(it => it.judge == judge and it.hopeful == hopeful)
    )
    @check_figures(model, @members[Int(judge)], filed_for)
  }
}

fn play_both(steps: [Step]) {
  play(() => {
    cast = Cast()
    var model = Model {}
    for step in steps {
      if model.apply(step) {
        cast.send(step)
      } else {
        is_aside = step is :mark(vote)
          and model.stood_aside.has((vote.judge, vote.hopeful))
          and model.is_on_team(vote.judge)
        expect cast.send(step) fails e
          and if is_aside { e.kind is :forbidden } else { e.kind is :invalid | :not_found }
      }

      for hopeful in Hopeful.all { cast.check(model, hopeful) }
      cast.check_pass_rates(model)
    }
  })
}

// The marks come first, or few runs would get as far as an offer.
test "the server agrees with a plain model" (votes: [Vote; 8], later: [Step; 28]) {
  set_time_limit(5m)
  play_both(votes.map(it => Step.mark(it)) + later)
}

// Requests come often, or few runs would reach a limit or have one to turn down.
test "it agrees while panels are being staffed" (
  rounds: [(Judge, Hopeful, Topic, Staffing, Step); 10],
) {
  set_time_limit(5m)
  var steps = List<Step>()
  for (judge, hopeful, topic, change, other) in rounds {
    steps += [:ask(judge, hopeful, topic), :staff(change), other]
  }

  play_both(steps)
}
