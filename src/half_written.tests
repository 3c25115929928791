// What becomes of a scorecard that hasn't been filed. Scenes start from `begin`, with this job:
//
//     Coding    ann, bo
//     Design    bo
//     Writing   ann
import test_tabs { BrowserTab, css, open_tab }
import server/scenarios { wait }
import ../share/job_details { JobDetails, Skill }
import ../share/marks { Verdict }
import ./account { sign_in_by_form, signed_in }
import ./main { play }
import ./results
import ./team { Team, hiring_team }

with scenarios, test_tabs

// `tab` is Ann's, and `address` is that of Kim's scorecard.
data Desk { team: Team, kim: Text, address: Text, tab: BrowserTab }

fn begin() -> Desk {
  team = hiring_team()
  team.edit_job(job => {
    job.skills[0].judge_ids = [team.ann.id, team.bo.id]
    job.skills[1].judge_ids = [team.bo.id]
    job.skills[2].judge_ids = [team.ann.id]
  })

  kim = team.add_candidate("Kim")
  address = "/candidates/{kim}/scorecard"
  tab = team.ann.open_tab(address)
  tab.click("Coding: Fail")
  tab.paste("Evidence for Coding", "Missed the bug.")
  tab.click("Writing: Pass")
  tab.paste("Evidence for Writing", "Clear memo.")
  tab.paste("Overall impression", "Keen.")
  Desk { team, kim, address, tab }
}

// Has Mia add skills for Ann until there are 12.
fn Desk.fill_job(self) {
  @team.edit_job(job => {
    for id in 4..=12 {
      job.skills.push(Skill { id, name: "Skill {id}", judge_ids: [@team.ann.id] })
    }
  })

  wait(15s)
}

type Absence = other_screen | closed_tab | reload

// Has Ann leave the scorecard, and open it again after `meanwhile`.
fn Desk.leave(edit self, how: Absence, meanwhile: fn()) {
  match how {
    :other_screen => {
      @tab.click("Kim")
      meanwhile()
      @tab.click(css("a[href$=scorecard]"))
    }
    :closed_tab => {
      @tab.close()
      meanwhile()
      @tab = @team.ann.open_tab(@address)
    }
    :reload => {
      meanwhile()
      wait(15s)
      @tab.reload()
    }
  }
}

// Each row of the form, as in "Coding: Fail (Missed the bug.)", and then the overall impression.
fn Desk.shown(self) -> List<Text> {
  choices = @tab.texts(css("[aria-pressed=true]"))
  var rows = List<Text>()
  for at, name in @tab.texts(css("form h2")) {
    field = css(`textarea[aria-label="Evidence for ` + name + `"]`)
    evidence = if @tab.is_visible(field) { @tab.value(field) } else { "" }
    rows.push("{name}: {choices[at]}" + if evidence.is_empty() { "" } else { " ({evidence})" })
  }

  rows + [@tab.value("Overall impression")]
}

const coding_mark = "Coding: Fail (Missed the bug.)"
const writing_mark = "Writing: Pass (Clear memo.)"

// The skills that the page says can no longer be marked.
fn Desk.lost_skills(self) -> List<Text> { @tab.texts(css(".skill-heading:has(.danger) h2")) }

// Does what the page says, and returns the marks that Mia then sees.
fn Desk.file_the_rest(self) -> List<Text> {
  for name in @lost_skills() { @tab.click("{name}: Not tested") }
  @tab.click("File scorecard")
  @tab.click("File them")
  found = @team.mia.send(Server.results.of(@kim)) else panic("Mia is the manager")
  found.scorecards
    .flat_map(card => card.marks)
    .map(mark => "{mark.skill}: {mark.verdict.label} ({mark.evidence})")
}

test "the rest of a scorecard is filed after 11 of its 12 skills are renamed" {
  play(() => {
    desk = begin()
    desk.fill_job()
    for id in 4..=12 { desk.tab.click("Skill {id}: Pass") }
    desk.tab.click("Design: Pass")
    desk.team.edit_job(job => {
      for edit skill in job.skills {
        if skill.name != "Writing" { skill.name = "New {skill.name}" }
      }
    })

    wait(15s)
    expect desk.lost_skills().size == 11
    expect desk.file_the_rest() == [writing_mark]
  })
}

test "a scorecard outlasts the removal of a skill, whose evidence can still be read" {
  play(() => {
    var desk = begin()
    team = copy desk.team
    desk.leave(each(Absence.all), () => team.edit_job(job => { _ = job.skills.remove(0) }))
    expect desk.shown() == [coding_mark, writing_mark, "Design: Not tested", "Keen."]
    expect desk.lost_skills() == ["Coding"]
    desk.tab.click("Coding: Not tested")
    expect desk.tab.value("Evidence for Coding") == "Missed the bug."
    expect desk.file_the_rest() == [writing_mark] and desk.tab.is_visible("Keen.")
  })
}

test "a mark doesn't move to a skill's new name" {
  play(() => {
    var desk = begin()
    team = copy desk.team
    desk.leave(each(Absence.all), () => team.edit_job(job => {
      job.skills[0].name = "Programming"
    }))

    expect desk.shown()
      == [coding_mark, "Programming: Not tested", writing_mark, "Design: Not tested", "Keen."]
    expect desk.lost_skills() == ["Coding"] and desk.file_the_rest() == [writing_mark]
  })
}

test "a mark follows its skill into another case" {
  play(() => {
    var desk = begin()
    team = copy desk.team
    desk.leave(each(Absence.all), () => team.edit_job(job => { job.skills[0].name = "CODING" }))
    respelled = "CODING: Fail (Missed the bug.)"
    expect desk.shown() == [respelled, writing_mark, "Design: Not tested", "Keen."]
    expect desk.lost_skills().is_empty() and desk.file_the_rest() == [respelled, writing_mark]
  })
}

test "a removed skill is named even if it was the last one left to mark" {
  play(() => {
    var desk = begin()
    team = copy desk.team
    _ = desk.file_the_rest()
    desk.tab.click("Mark more skills")
    desk.tab.click("Design: Pass")
    desk.leave(:closed_tab, () => team.edit_job(job => { _ = job.skills.remove(1) }))
    expect desk.tab.is_visible("You've marked every skill.") and desk.lost_skills() == ["Design"]
    desk.tab.click("Discard")
    expect desk.tab.is_visible("You've marked every skill.") and desk.tab.count(css("form")) == 0
  })
}

test "marks are filed in the form's order, and one that's taken back leaves nothing unsaved" {
  play(() => {
    team = hiring_team()
    tab = team.ann.open_tab("/candidates/{team.add_candidate("Kim")}/scorecard")
    tab.click("Design: Pass")
    tab.click("Design: Not tested")
    tab.reload()
    expect not tab.is_visible("Discard")

    tab.click("Writing: Pass")
    tab.click("Coding: Fail")
    tab.reload()
    expect tab.is_visible("Discard")
    tab.click("File scorecard")
    expect tab.is_visible("Coding: Fail. Writing: Pass. You can't change them afterward.")
  })
}

// What `begin` left in the browser when a scorecard began with a line for every skill.
const old_draft: Str = embed "../fixtures/old_draft.json"

fn begin_in_earlier_release(change: fn(edit JobDetails)) -> Desk {
  desk = begin()
  desk.tab.reload()
  desk.tab.click("Discard")
  desk.tab.click("Kim")
  key = "stet-draft/6e22bb20-3957-481a-9ea1-caca2aa5d1ee"
  desk.tab.store(:unsent, key, old_draft.replace("KIM", desk.kim))
  desk.team.edit_job(change)
  desk.tab.visit(desk.address)
  desk
}

test "a scorecard that was begun in an earlier release comes back, and is filed" {
  play(() => {
    desk = begin_in_earlier_release(job => { job.skills[1].bar = "Draws a box." })
    expect desk.tab.count(css(".alert.warning")) == 0
    expect desk.shown() == [coding_mark, writing_mark, "Design: Not tested", "Keen."]
    expect desk.file_the_rest() == [coding_mark, writing_mark]
    expect desk.tab.stored_keys(:unsent).is_empty()
  })
}

test "if an earlier release's draft marks a skill that has gone, the page says what's lost" {
  play(() => {
    desk = begin_in_earlier_release(job => { _ = job.skills.remove(0) })
    expect desk.tab.has_text(css(".alert.warning"), "None of your earlier marks was put back")
    expect desk.tab.is_visible("Missed the bug.") and desk.tab.is_visible("Clear memo.")
  })
}

// ## Whatever Mia does to the job

table Topic | title: Str {
  coding    | "Coding"
  design    | "Design"
  writing   | "Writing"
  golf      | "Golf"
}

type Change = drop(Topic) | add(Topic) | rename(Topic, Topic) | respell(Topic) | reorder

// Ann makes a choice, if the job has that skill. Then Mia makes a change, perhaps while Ann is
// away.
data Turn { topic: Topic, verdict: Verdict?, change: Change, absence: Absence? }
type Turns = List<Turn> where 1 <= it.size <= 4

data Entry { verdict: Verdict?, evidence: Text }

fn place_of(job: JobDetails, topic: Topic) -> Int? {
  job.skills.find_where(skill => skill.name.lower_ascii() == topic.name)
}

// A change that the job has no room for is skipped, and Ann always keeps a skill.
fn apply(edit job: JobDetails, change: Change, ann_id: Str) {
  match change {
    :drop(topic) => if place_of(job, topic) is some(at) and job.skills.size > 1 {
      _ = job.skills.remove(at)
    }
    :add(topic) => if place_of(job, topic) is none and job.skills.size < 12 {
      job.skills.push(Skill { id: job.skills.sum(it => it.id) + 1, name: topic.title })
    }
    :rename(from, to) => if place_of(job, from) is some(at) and place_of(job, to) is none {
      job.skills[at].name = to.title
    }
    :respell(topic) => if place_of(job, topic) is some(at) {
      job.skills[at].name = topic.title.upper_ascii()
    }
    :reorder => job.skills.reverse()
  }

  if not job.has_judge(ann_id) { job.skills[0].judge_ids.push(ann_id) }
}

// Every skill has Ann's choice, and so does each one that has gone since she entered something.
fn Desk.expect_to_show(self, entries: Map<Text, Entry>) {
  listed = @team.details().skills.map(skill => skill.name.lower_ascii())
  (shown, lost) = (@shown().map(it => it.lower_ascii()), @lost_skills().map(it => it.lower_ascii()))
  expect shown.last() == "keen." and shown.size == listed.size + lost.size + 1
  expect lost.all(name => entries.has(name) and not listed.has(name))
  for name in listed {
    if entries.get(name)?.verdict is none { expect shown.has("{name}: not tested") }
  }

  for name, entry in entries {
    if entry.evidence.is_empty() or (listed.has(name) and entry.verdict is none) { continue }
    choice = entry.verdict?.label else "Not tested"
    expect shown.has("{name}: {choice} ({entry.evidence})".lower_ascii())
    expect lost.has(name) != listed.has(name)
  }
}

test "whatever is done to the job, Ann's entries wait, and those for its skills are filed" (
  is_full: Bool,
  turns: Turns,
) {
  set_time_limit(120s)
  play(() => {
    var desk = begin()
    team = copy desk.team
    if is_full { desk.fill_job() }
    var entries = Map<Text, Entry>()
    entries["coding"] = Entry { verdict: :failed, evidence: "Missed the bug." }
    entries["writing"] = Entry { verdict: :passed, evidence: "Clear memo." }

    for number, turn in turns {
      job = team.details()
      if place_of(job, turn.topic) is some(at) {
        name = job.skills[at].name
        desk.tab.click("{name}: {turn.verdict?.label else "Not tested"}")
        edit entry = entries.get_or_insert(turn.topic.name, Entry { verdict: none, evidence: "" })
        entry.verdict = turn.verdict
        if turn.verdict is not none {
          entry.evidence = "Turn {number}."
          desk.tab.type("Evidence for {name}", entry.evidence)
        }
      }

      if turn.absence is some(how) {
        desk.leave(how, () => team.edit_job(it => apply(edit it, turn.change, team.ann.id)))
      } else {
        team.edit_job(it => apply(edit it, turn.change, team.ann.id))
        wait(15s)
      }

      desk.expect_to_show(entries)
    }

    expected = team.details().skills.filter_map(skill => {
      entry = try entries.get(skill.name.lower_ascii())
      "{skill.name}: {(try entry.verdict).label} ({entry.evidence})"
    })

    if not expected.is_empty() { expect desk.file_the_rest().sorted() == expected.sorted() }
  })
}

// ## When a session ends

fn change_password(name: Str) {
  signed_in(name).send(Server.account.change_password("a-password", "another-password"))
}

const all_entered: List<Text> = [coding_mark, writing_mark, "Design: Not tested", "Keen."]

test "a scorecard waits for its author after they change their password on another device" {
  play(() => {
    var desk = begin()
    desk.tab.close()
    change_password("ann")
    desk.tab = open_tab(desk.address, browser: "ann")
    sign_in_by_form(desk.tab, "ann", "another-password")
    expect desk.shown() == all_entered
  })
}
