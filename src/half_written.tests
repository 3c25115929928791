// What becomes of a scorecard that hasn't been filed, or a job that hasn't been saved. The code is
// in site/src/half_written.stet and site/src/sheet_lines.stet.
import test_tabs { BrowserTab, TabStorageArea, css, open_tab }
import server/scenarios { anonymous, checkpoint, move_clock, wait }
import ../share/job_details { JobDetails, Skill }
import ../share/marks { Verdict }
import ./account { mailed_code, sign_in_by_form, signed_in }
import ./board
import ./main { play }
import ./people
import ./reset
import ./results
import ./team { Member, Team, asking, filing, hiring_team, pick_judge }

with scenarios, test_tabs

// ## Ann's scorecard for Kim

// `tab` is Ann's, and `address` is that of Kim's scorecard.
data Desk { team: Team, kim: Text, address: Text, tab: BrowserTab }

// Ann has failed Kim on Coding and passed her on Writing, and hasn't filed.
fn Desk.new(writing_evidence: Str = "Clear memo.") -> Desk {
  team = hiring_team()
  kim = team.add_candidate("Kim")
  address = "/candidates/{kim}/scorecard"
  tab = team.ann.open_tab(address)
  tab.click("Coding: Fail")
  tab.paste("Evidence for Coding", "Missed the bug.")
  tab.click("Writing: Pass")
  if not writing_evidence.is_empty() { tab.paste("Evidence for Writing", writing_evidence) }
  tab.paste("Overall impression", "Keen.")
  Desk { team, kim, address, tab }
}

// Has Mia add skills for Ann until there are 12.
fn Desk.fill_job(self) {
  @team.edit_job(job => {
    for id in 4..=12 {
      job.skills.push(Skill { id, name: "Skill {id}", judge_ids: [@team.ann.id] })
    }
  })

  wait(15s)
}

type Absence = other_screen | closed_tab | reload

// Has Ann leave the scorecard, and open it again after `meanwhile`.
fn Desk.leave(edit self, how: Absence, meanwhile: fn()) {
  match how {
    :other_screen => {
      @tab.click("Kim")
      meanwhile()
      @tab.click(css("a[href$=scorecard]"))
    }
    :closed_tab => {
      @tab.close()
      meanwhile()
      @tab = @team.ann.open_tab(@address)
    }
    :reload => {
      meanwhile()
      wait(15s)
      @tab.reload()
    }
  }
}

// Each row of the form, as in "Coding: Fail (Missed the bug.)", and then the overall impression.
fn Desk.shown(self) -> List<Text> {
  choices = @tab.texts(css("[aria-pressed=true]"))
  var rows = List<Text>()
  for at, name in @tab.texts(css("form h2")) {
    field = css(`textarea[aria-label="Evidence for ` + name + `"]`)
    evidence = if @tab.is_visible(field) { @tab.value(field) } else { "" }
    rows.push("{name}: {choices[at]}" + if evidence.is_empty() { "" } else { " ({evidence})" })
  }

  rows + [@tab.value("Overall impression")]
}

const coding_mark = "Coding: Fail (Missed the bug.)"
const writing_mark = "Writing: Pass (Clear memo.)"

const all_entered: List<Text> = [coding_mark, writing_mark, "Design: Not tested", "Keen."]

const all_blank: List<Text> = [
  "Coding: Not tested",
  "Writing: Not tested",
  "Design: Not tested",
  "",
]

// The skills that the page says can no longer be marked.
fn Desk.lost_skills(self) -> List<Text> { @tab.texts(css(".skill-heading:has(.danger) h2")) }

// Does what the page says, and returns the marks that Mia then sees.
fn Desk.file_the_rest(self) -> List<Text> {
  for name in @lost_skills() { @tab.click("{name}: Not tested") }
  @tab.click("File scorecard")
  @tab.click("File them")
  found = @team.mia.send(Server.results.of(@kim)) else panic("Mia is the manager")
  found.scorecards
    .flat_map(card => card.marks)
    .map(mark => "{mark.skill}: {mark.verdict.label} ({mark.evidence})")
}

// ## Leaving a scorecard, and coming back

test "marks are filed in the form's order, and one that's taken back leaves nothing unsaved" {
  play(() => {
    team = hiring_team()
    tab = team.ann.open_tab("/candidates/{team.add_candidate("Kim")}/scorecard")
    tab.click("Design: Pass")
    tab.click("Design: Not tested")
    tab.reload()
    expect not tab.is_visible("Discard")

    tab.click("Writing: Pass")
    tab.click("Coding: Fail")
    tab.reload()
    expect tab.is_visible("Discard")
    tab.click("File scorecard")
    expect tab.is_visible("Coding: Fail. Writing: Pass. You can't change them afterward.")
  })
}

test "a scorecard is for one candidate, and waits while its author is off the job" {
  play(() => {
    desk = Desk(writing_evidence: "")
    desk.tab.click("Kim")
    entered: List<Text> = [coding_mark, "Writing: Pass", "Design: Not tested", "Keen."]
    lee = desk.team.add_candidate("Lee")
    desk.tab.visit("/candidates/{lee}/scorecard")
    expect desk.shown() == all_blank
    for step in ["Coding: Pass", "File scorecard", "File them"] { desk.tab.click(step) }
    expect desk.tab.address() == "/candidates/{lee}"
    desk.tab.visit(desk.address)
    expect desk.shown() == entered

    skills = desk.team.details().skills
    desk.team.edit_job(job => {
      for edit skill in job.skills { skill.judge_ids.retain(id => id != desk.team.ann.id) }
    })

    desk.tab.visit(desk.address)
    expect desk.tab.is_visible("There's no such candidate, or you aren't on their hiring team.")
    desk.team.edit_job(job => { job.skills = skills })
    desk.tab.visit(desk.address)
    expect desk.shown() == entered
  })
}

test "the rest of a scorecard is filed after one of its skills is marked from another device" {
  play(() => {
    desk = Desk(writing_evidence: "")
    desk.tab.click("Kim")
    signed_in("ann").send(filing(desk.kim, "+Coding"))
    desk.tab.visit(desk.address)
    expect desk.shown() == [coding_mark, "Writing: Pass", "Design: Not tested", "Keen."]
    expect desk.lost_skills() == ["Coding"]
    expect desk.tab.has_text(css("small.danger"), "This can no longer be marked.")

    expect desk.file_the_rest() == ["Coding: Pass ()", "Writing: Pass ()"]
    expect desk.tab.texts(css(".standing")) == ["Passed", "Untested", "Passed"]
    found = desk.team.mia.send(Server.results.of(desk.kim)) else panic("Mia is the manager")
    expect found.scorecards.map(it => "{it.author}: {it.summary}") == ["ann: ", "ann: Keen."]
  })
}

// ## When its job is edited

test "a scorecard can still be filed if a skill is dropped while it's being written" {
  play(() => {
    team = hiring_team()
    kim = team.add_candidate("Kim")
    tab = team.ann.open_tab("/candidates/{kim}/scorecard")
    tab.click("Coding: Pass")
    tab.click("Writing: Fail")
    team.edit_job(job => { _ = job.skills.remove(0) })
    wait(15s)
    expect tab.is_visible("This can no longer be marked. Choose Not tested to file the rest.")
    tab.click("Coding: Not tested")
    tab.click("File scorecard")
    tab.click("File them")
    expect tab.texts(css(".standing")) == ["Untested", "Failed"]
  })
}

test "a mark that's being written outlasts any change that leaves its skill in the job" {
  play(() => {
    team = hiring_team()
    kim = team.add_candidate("Kim")
    tab = team.ann.open_tab("/candidates/{kim}/scorecard")
    tab.click("Coding: Pass")
    tab.type("Evidence for Coding", "Found the bug.")
    match each(0..7) {
      0 => team.mia.send(asking(kim, team.ann, "Writing"))
      1 => team.edit_job(job => job.skills.reverse())
      2 => team.edit_job(job => job.skills[0].judge_ids.clear())
      3 => team.edit_job(job => { job.skills[0].id = 9 })
      4 => team.edit_job(job => { job.skills[1].name = "Golf" })
      5 => team.edit_job(job => { job.skills[0].name = "Coding " })
      else => team.edit_job(job => { job.skills[0].name = "CODING" })
    }

    wait(15s)
    expect tab.count(css("form h2")) == 3
    tab.click("File scorecard")
    tab.click("File them")
    expect tab.texts(css(".scorecard .verdict")).map(it => it.lower_ascii()) == ["pass: coding"]
    expect tab.is_visible("Found the bug.")
  })
}

test "the rest of a scorecard is filed after 11 of its 12 skills are renamed" {
  play(() => {
    desk = Desk()
    desk.fill_job()
    for id in 4..=12 { desk.tab.click("Skill {id}: Pass") }
    desk.tab.click("Design: Pass")
    desk.team.edit_job(job => {
      for edit skill in job.skills {
        if skill.name != "Writing" { skill.name = "New {skill.name}" }
      }
    })

    wait(15s)
    expect desk.lost_skills().size == 11
    expect desk.file_the_rest() == [writing_mark]
  })
}

test "a scorecard outlasts the removal of a skill, whose evidence can still be read" {
  play(() => {
    var desk = Desk()
    team = copy desk.team
    desk.leave(each(Absence.all), () => team.edit_job(job => { _ = job.skills.remove(0) }))
    expect desk.shown() == [coding_mark, writing_mark, "Design: Not tested", "Keen."]
    expect desk.lost_skills() == ["Coding"]
    desk.tab.click("Coding: Not tested")
    expect desk.tab.value("Evidence for Coding") == "Missed the bug."
    expect desk.file_the_rest() == [writing_mark] and desk.tab.is_visible("Keen.")
  })
}

test "a mark doesn't move to a skill's new name" {
  play(() => {
    var desk = Desk()
    team = copy desk.team
    desk.leave(each(Absence.all), () => team.edit_job(job => {
      job.skills[0].name = "Programming"
    }))

    expect desk.shown()
      == [coding_mark, "Programming: Not tested", writing_mark, "Design: Not tested", "Keen."]
    expect desk.lost_skills() == ["Coding"] and desk.file_the_rest() == [writing_mark]
  })
}

test "a mark follows its skill into another case" {
  play(() => {
    var desk = Desk()
    team = copy desk.team
    desk.leave(each(Absence.all), () => team.edit_job(job => { job.skills[0].name = "CODING" }))
    respelled = "CODING: Fail (Missed the bug.)"
    expect desk.shown() == [respelled, writing_mark, "Design: Not tested", "Keen."]
    expect desk.lost_skills().is_empty() and desk.file_the_rest() == [respelled, writing_mark]
  })
}

test "a removed skill is named even if it was the last one left to mark" {
  play(() => {
    var desk = Desk()
    team = copy desk.team
    _ = desk.file_the_rest()
    desk.tab.click("Mark more skills")
    desk.tab.click("Design: Pass")
    desk.leave(:closed_tab, () => team.edit_job(job => { _ = job.skills.remove(1) }))
    expect desk.tab.is_visible("You've marked every skill.") and desk.lost_skills() == ["Design"]
    desk.tab.click("Discard")
    expect desk.tab.is_visible("You've marked every skill.") and desk.tab.count(css("form")) == 0
  })
}

// ## Whatever Mia does to the job

table Topic | title: Str {
  coding    | "Coding"
  design    | "Design"
  writing   | "Writing"
  golf      | "Golf"
}

type Change = drop(Topic) | add(Topic) | rename(Topic, Topic) | respell(Topic) | reorder

// Ann makes a choice, if the job has that skill. Then Mia makes a change, perhaps while Ann is
// away.
data Turn { topic: Topic, verdict: Verdict?, change: Change, absence: Absence? }
type Turns = List<Turn> where 1 <= it.size <= 4

data Entry { verdict: Verdict?, evidence: Text }

fn place_of(job: JobDetails, topic: Topic) -> Int? {
  job.skills.find_where(skill => skill.name.lower_ascii() == topic.name)
}

// A change that the job has no room for is skipped, and Ann always keeps a skill.
fn apply(edit job: JobDetails, change: Change, ann_id: Str) {
  match change {
    :drop(topic) => if place_of(job, topic) is some(at) and job.skills.size > 1 {
      _ = job.skills.remove(at)
    }
    :add(topic) => if place_of(job, topic) is none and job.skills.size < 12 {
      job.skills.push(Skill { id: job.skills.sum(it => it.id) + 1, name: topic.title })
    }
    :rename(from, to) => if place_of(job, from) is some(at) and place_of(job, to) is none {
      job.skills[at].name = to.title
    }
    :respell(topic) => if place_of(job, topic) is some(at) {
      job.skills[at].name = topic.title.upper_ascii()
    }
    :reorder => job.skills.reverse()
  }

  if not job.has_judge(ann_id) { job.skills[0].judge_ids.push(ann_id) }
}

// Every skill has Ann's choice, and so does each one that has gone since she entered something.
fn Desk.expect_to_show(self, entries: Map<Text, Entry>) {
  listed = @team.details().skills.map(skill => skill.name.lower_ascii())
  (shown, lost) = (@shown().map(it => it.lower_ascii()), @lost_skills().map(it => it.lower_ascii()))
  expect shown.last() == "keen." and shown.size == listed.size + lost.size + 1
  expect lost.all(name => entries.has(name) and not listed.has(name))
  for name in listed {
    if entries.get(name)?.verdict is none { expect shown.has("{name}: not tested") }
  }

  for name, entry in entries {
    if entry.evidence.is_empty() or (listed.has(name) and entry.verdict is none) { continue }
    choice = entry.verdict?.label else "Not tested"
    expect shown.has("{name}: {choice} ({entry.evidence})".lower_ascii())
    expect lost.has(name) != listed.has(name)
  }
}

test "whatever is done to the job, Ann's entries wait, and those for its skills are filed" (
  is_full: Bool,
  turns: Turns,
) {
  set_time_limit(120s)
  play(() => {
    var desk = Desk()
    team = copy desk.team
    if is_full { desk.fill_job() }
    var entries = Map<Text, Entry>()
    entries["coding"] = Entry { verdict: :failed, evidence: "Missed the bug." }
    entries["writing"] = Entry { verdict: :passed, evidence: "Clear memo." }

    for number, turn in turns {
      job = team.details()
      if place_of(job, turn.topic) is some(at) {
        name = job.skills[at].name
        desk.tab.click("{name}: {turn.verdict?.label else "Not tested"}")
        edit entry = entries.get_or_insert(turn.topic.name, Entry { verdict: none, evidence: "" })
        entry.verdict = turn.verdict
        if turn.verdict is not none {
          entry.evidence = "Turn {number}."
          desk.tab.type("Evidence for {name}", entry.evidence)
        }
      }

      if turn.absence is some(how) {
        desk.leave(how, () => team.edit_job(it => apply(edit it, turn.change, team.ann.id)))
      } else {
        team.edit_job(it => apply(edit it, turn.change, team.ann.id))
        wait(15s)
      }

      desk.expect_to_show(entries)
    }

    expected = team.details().skills.filter_map(skill => {
      entry = try entries.get(skill.name.lower_ascii())
      "{skill.name}: {(try entry.verdict).label} ({entry.evidence})"
    })

    if not expected.is_empty() { expect desk.file_the_rest().sorted() == expected.sorted() }
  })
}

// ## A job's form

test "a job's form keeps what's entered until it's saved or canceled" {
  play(() => {
    team = hiring_team()
    (address, save, added) = if each(true, false) {
      (Text("/jobs/new"), "Open the job", 2)
    } else {
      ("/jobs/{team.job}/edit", "Save", 4)
    }

    tab = team.mia.open_tab(address)
    tab.type("Title", "Chef")
    tab.type("Skill 1", "Sauces")
    tab.click("Add a skill")
    tab.type("Skill {added}", "Pastry")
    pick_judge(tab, added, "di")

    // The form sends a manager here to invite someone who is missing.
    tab.click("People")
    tab.back()
    expect tab.value("Title") == "Chef"
    tab.reload()
    tab.click(save)
    saved = copy team.mia.send(Server.board.pipelines())[0].job.details
    expect saved.title == "Chef" and saved.skills.size == added
    expect saved.skills[added - 1].name == "Pastry"
      and saved.skills[added - 1].judge_ids == [team.di.id]

    tab.visit(address)
    fresh = tab.screen()
    expect not fresh.contains("hasn't been saved")
    tab.type("Title", "Cook")
    tab.click("Cancel")
    tab.visit(address)
    expect tab.screen() == fresh
  })
}

const none_put_back = "None of your earlier edits was put back, including any choices of interviewers, because the job has changed since you made them."

test "a job's form says so if a change from elsewhere keeps its edits from being put back" {
  play(() => {
    team = hiring_team()
    tab = team.mia.open_tab("/jobs/{team.job}/edit")
    if each(true, false) { tab.type("Title", "Chef") }
    pick_judge(tab, 2, "ann")
    tab.click("Hiring")
    team.edit_job(job => { job.skills[1].bar = "Draws a box." })
    tab.visit("/jobs/{team.job}/edit")
    expect tab.is_visible(none_put_back) and tab.value("Title") == "Engineer"

    tab.type("Team or location", "Paris")
    expect tab.is_visible(none_put_back)
    tab.click("Save")
    saved = team.details()
    expect saved.team == "Paris" and saved.skills[1].bar == "Draws a box."
    expect saved.title == "Engineer" and not saved.skills[1].judge_ids.has(team.ann.id)

    tab.click("Edit job")
    tab.click("Discard")
    expect not tab.is_visible(none_put_back)
  })
}

type FormEdit = retitle | add_judge | remove_judge | remove_skill
type OtherEdit = nothing | retitle | same_skill | other_skill | drop_skill

test "a job's form either has its edits back, or says that it hasn't" {
  play(() => {
    team = hiring_team()
    tab = team.mia.open_tab("/jobs/{team.job}/edit")
    mine = each(FormEdit.all)
    match mine {
      :retitle => tab.type("Title", "Chef")
      :add_judge => pick_judge(tab, 2, "ann")
      :remove_judge => tab.click(css(".skill-fields:nth-of-type(3) [aria-label='Remove: bo']"))
      :remove_skill => tab.click("Remove skill 2")
    }

    expect not tab.is_visible(none_put_back)
    tab.click("Hiring")
    theirs = each(OtherEdit.all)
    team.edit_job(job => match theirs {
      :nothing => {}
      :retitle => job.title = "Cook"
      :same_skill => job.skills[1].bar = "Draws a box."
      :other_skill => job.skills[0].bar = "Draws a box."
      :drop_skill => _ = job.skills.remove(1)
    })

    tab.visit("/jobs/{team.job}/edit")
    is_back = match mine {
      :retitle => tab.value("Title") == "Chef"
      :add_judge => tab.count("Remove: ann") == 3
      :remove_judge => tab.count("Remove: bo") == 1 and tab.is_visible("Skill 3")
      :remove_skill => not tab.is_visible("Skill 3")
    }

    // If both removed the skill, either answer is true.
    if (mine, theirs) != (:remove_skill, :drop_skill) {
      expect tab.is_visible(none_put_back) != is_back
    }
  })
}

// ## When a session ends

fn change_password(name: Str) {
  signed_in(name).send(Server.account.change_password("a-password", "another-password"))
}

test "a scorecard waits for its author after they change their password on another device" {
  play(() => {
    var desk = Desk()
    desk.tab.close()
    change_password("ann")
    desk.tab = open_tab(desk.address, browser: "ann")
    sign_in_by_form(desk.tab, "ann", "another-password")
    expect desk.shown() == all_entered
  })
}

type Ending = expiry | password_changed | password_reset | disabled

// Ends someone's session without their signing out, and returns the password that they then have.
fn end_session(who: Member, name: Str, how: Ending) -> Text {
  match how {
    :expiry => move_clock(721h)
    :password_changed => change_password(name)
    :password_reset => {
      since = checkpoint()
      anonymous().send(Server.reset.send_link("{name}@example.com"))
      other = open_tab("/reset#{mailed_code(name, since)}", browser: name)
      other.type("Password", "another-password")
      other.click("Set password")
      other.click("Sign in with it")
      other.close()
    }
    :disabled => for is_disabled in [true, false] {
      signed_in("admin").send(Server.people.set_disabled(who.id, is_disabled))
    }
  }

  wait(1m)
  if how is :expiry | :disabled { "a-password" } else { "another-password" }
}

type Return = new_tab | reload | as_visitor | same_page

// Ends the session of `tab` in each way, and comes back to `address` in each way.
fn return_after_each_ending(who: Member, name: Str, address: Str, tab: BrowserTab) -> BrowserTab {
  (ending, way) = (each(Ending.all), each(Return.all))
  password = end_session(who, name, ending)
  var again = copy tab
  match way {
    :new_tab => {
      tab.close()
      again = open_tab(address, browser: name)
    }
    :reload => tab.reload()
    // After a reset in the same browser, the page is already a visitor's.
    :as_visitor => if ending is not :password_reset { tab.click("Continue as a visitor") }
    :same_page => {}
  }

  sign_in_by_form(again, name, password)
  again
}

test "a scorecard waits for its author, however their session ends" {
  play(() => {
    var desk = Desk()
    desk.tab = return_after_each_ending(desk.team.ann, "ann", desk.address, desk.tab)
    expect desk.shown() == all_entered
  })
}

test "a job waits for its author, however their session ends" {
  play(() => {
    team = hiring_team()
    address = if each(true, false) { Text("/jobs/new") } else { "/jobs/{team.job}/edit" }
    tab = team.mia.open_tab(address)
    tab.type("Title", "Chef")
    pick_judge(tab, 1, "di")
    judges = tab.count("Remove: di")
    again = return_after_each_ending(team.mia, "mia", address, tab)
    expect again.value("Title") == "Chef" and again.count("Remove: di") == judges > 0
  })
}

// ## Signing out, and the next person

fn has_anns_text(text: Str) -> Bool {
  ["Missed the bug.", "Clear memo.", "Keen."].any(it => text.contains(it))
}

// This sees only what the browser has for whoever is signed in.
fn stores_anns_text(tab: BrowserTab) -> Bool {
  TabStorageArea.all.any(area => {
    tab.stored_keys(area).any(key => has_anns_text(tab.stored(area, key) else ""))
  })
}

type Exit = on_the_form | other_screen | other_tab | offline | while_filing

test "signing out erases a scorecard, wherever and whenever it's pressed" {
  play(() => {
    var desk = Desk()
    wait(5s)
    expect stores_anns_text(desk.tab)
    match each(Exit.all) {
      :on_the_form => {}
      :other_screen => desk.tab.click("Hiring")
      :other_tab => desk.tab = desk.team.ann.open_tab("/")
      :offline => desk.tab.set_network(:offline)
      :while_filing => {
        desk.tab.click("File scorecard")
        desk.tab.set_network(:offline)
        desk.tab.click("File them")
      }
    }

    desk.tab.click("Sign out")
    wait(1m)
    desk.tab.set_network(:ok)
    desk.tab.visit(desk.address)
    expect not stores_anns_text(desk.tab)
    sign_in_by_form(desk.tab, "ann", "a-password")
    expect desk.shown() == all_blank and not stores_anns_text(desk.tab)
  })
}

test "the next person at the browser isn't shown a scorecard, and can't erase it" {
  play(() => {
    var desk = Desk()
    change_password("ann")
    wait(1m)
    if each(true, false) { desk.tab.reload() }
    sign_in_by_form(desk.tab, "bo", "a-password")
    expect desk.shown() == ["Coding: Not tested", "Design: Not tested", "Writing: Not tested", ""]
    for address in [
      desk.address,
      "/candidates/{desk.kim}",
      "/jobs/{desk.team.job}",
      "/account",
      "/",
    ] {
      desk.tab.visit(address)
      expect not has_anns_text(desk.tab.screen())
    }

    desk.tab.click("Sign out")
    desk.tab.visit(desk.address)
    sign_in_by_form(desk.tab, "ann", "another-password")
    expect desk.shown() == all_entered and has_anns_text(desk.tab.screen())
  })
}

// ## Drafts that earlier releases left in browsers
// The two scorecards have what a new Desk has, and the job has a new title and a fourth skill.

const every_skill_draft: Str = embed "../fixtures/drafts/every_skill.json"
const marked_skills_draft: Str = embed "../fixtures/drafts/marked_skills.json"
const job_draft: Str = embed "../fixtures/drafts/job.json"

fn store_draft(tab: BrowserTab, draft: Str) {
  id = draft.split('"').list()[3]  // A draft begins {"id":"…".
  tab.store(:unsent, "stet-draft/{id}", draft)
}

fn Desk.from_earlier_release(draft: Str, change: fn(edit JobDetails)) -> Desk {
  desk = Desk()
  desk.tab.reload()
  desk.tab.click("Discard")
  desk.tab.click("Kim")
  store_draft(desk.tab, draft.replace("KIM", desk.kim))
  desk.team.edit_job(change)
  desk.tab.visit(desk.address)
  desk
}

test "a scorecard that was begun in an earlier release comes back, and is filed" {
  play(() => {
    draft = each(every_skill_draft, marked_skills_draft)
    desk = Desk.from_earlier_release(draft, job => { job.skills[1].bar = "Draws a box." })
    expect desk.tab.count(css(".alert.warning")) == 0
    expect desk.shown() == [coding_mark, writing_mark, "Design: Not tested", "Keen."]
    expect desk.file_the_rest() == [coding_mark, writing_mark]
    expect desk.tab.stored_keys(:unsent).is_empty()
  })
}

test "if an earlier release's draft marks a skill that has gone, the page says what's lost" {
  play(() => {
    desk = Desk.from_earlier_release(every_skill_draft, job => { _ = job.skills.remove(0) })
    expect desk.tab.has_text(css(".alert.warning"), "None of your earlier marks was put back")
    expect desk.tab.is_visible("Missed the bug.") and desk.tab.is_visible("Clear memo.")
  })
}

test "a job's edits that were begun in an earlier release come back, and are saved" {
  play(() => {
    team = hiring_team()
    tab = team.mia.open_tab("/")
    store_draft(tab, job_draft.replace("JOB", team.job))
    tab.visit("/jobs/{team.job}/edit")
    tab.click("Save")
    saved = team.details()
    expect saved.title == "Chef"
    expect saved.skills.map(it => it.name) == ["Coding", "Design", "Writing", "Pastry"]
  })
}
