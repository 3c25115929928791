// The form on which an interviewer marks a candidate.
import drafts
import editing { Draft }
import router
import unicode
import widgets/dialog
import widgets/toasts
import ../../share/job_details { SkillName }
import ../../share/marks { Sheet, SheetLine, Verdict }
import ../../src/candidates
import ../../src/opt_outs
import ../../src/scorecards { MyPart, SkillToMark }
import ./layout { Shell }
import ./parts { BackLink, NotPutBack }

view ScorecardScreen(id: Text) at "/candidates/{id}/scorecard" in Shell {
  live candidate = await Server.candidates.one(id)
  live mine = await Server.scorecards.my_part(id)
  live said_no = await Server.opt_outs.of(id)
  live name = @candidate.profile.name

  <title>"Scorecard for {@name}"</title>
  <BackLink href="/candidates/{id}">{@name}</BackLink>
  <hgroup>
    <h1>"Scorecard for {@name}"</h1>
    <p>"{@candidate.job.details.title}. Mark only the skills that you tested."</p>
  </hgroup>
  if not @candidate.is_interviewing {
    <p class="alert warning">"Interviews have ended, so no more scorecards can be filed."</p>
  } else if @mine is not none and @said_no.any(it => it.kind is :stood_aside) {
    <p class="alert warning">
      "You stood aside from this candidate, so no scorecard of yours is taken."
    </p>
  }
  if @mine is some(mine) {
    if mine.unmarked.is_empty() { <p class="empty">"You've marked every skill."</p> }
    if not mine.unmarked.is_empty() or drafts.exists(draft_name) {
      <ScorecardForm candidate_id={id} mine={mine}/>
    }
  } else {
    <p class="empty">"Only this job's interviewers can file a scorecard."</p>
  }
}

const draft_name = "marks"

// Earlier releases began with a line for every skill, and their drafts only go back over those.
const old_draft_name = "scorecard"

view ScorecardForm(candidate_id: Text, mine: MyPart) {
  var has_old_draft = drafts.exists(old_draft_name)

  // Autosave puts nothing back if a line that it began with was filled in and has since changed. So
  // the sheet begins with none, and gets a line when a skill is marked.
  live blank = Sheet {
    lines: if @has_old_draft { mine.unmarked.map(it => blank_line(it.name)) } else { [] },
  }

  // allow(unchecked-edit): this only adds a scorecard.
  var draft = Draft.of(@blank)
  live names = row_names(@draft, mine)

  if @has_old_draft {
    <NotPutBack is_edited={@draft.value() != @blank}>
      "None of your earlier marks was put back, because the job has changed since you made them."
    </NotPutBack>
  }
  <form
    class="scorecard-form"
    edits={edit @draft}
    key={candidate_id}
    on.submit={
      match_rows(edit @draft, @names)
      if await confirm_marks(form) {
        await Server.scorecards.file(candidate_id, form)
        toasts.show("Your scorecard is filed.", kind: :success)
        router.push("/candidates/{candidate_id}")
      }
    }
  >
    for name in @names key unicode.name_key(name) {
      skill = mine.unmarked.first_where(it => it.name == name)
      <SkillRow sheet={edit @draft} name={name} skill={skill}/>
    }
    <label>"Overall impression" <textarea value={edit @draft.summary}></textarea></label>
    <drafts.Autosave name={if @has_old_draft { old_draft_name } else { draft_name }}/>
    <footer><button class="primary">"File scorecard"</button></footer>
  </form>
}

fn blank_line(name: SkillName) -> SheetLine {
  SheetLine { name_key: unicode.name_key(name), skill: name }
}

fn find_line(sheet: Draft<Sheet>, name: Str) -> Int? {
  key = unicode.name_key(name)
  sheet.lines.find_where(line => line.name_key.text() == key)
}

// The sheet's skills that can no longer be marked, and then all those that can.
fn row_names(sheet: Draft<Sheet>, mine: MyPart) -> List<SkillName> {
  keys = mine.unmarked.map(skill => unicode.name_key(skill.name))
  lost = sheet.lines.filter(line => not keys.has(line.name_key.text()))
  lost.filter_map(line => line.skill.value()) + mine.unmarked.map(skill => skill.name)
}

// Gives the lines the order and the spelling that the form shows.
fn match_rows(edit sheet: Draft<Sheet>, names: [SkillName]) {
  for name in names {
    at = find_line(sheet, name) else continue
    var line = sheet.lines.remove(at)
    line.skill.set(name)
    sheet.lines.push(line)
  }
}

// `skill` is none if it can no longer be marked, as when the manager has dropped it.
view SkillRow(edit sheet: Draft<Sheet>, name: SkillName, skill: SkillToMark?) {
  live at = find_line(@sheet, name)
  live chosen = if @at is some(at) { @sheet.lines[at].verdict.value() else none } else { none }

  fn choose(verdict: Verdict?) {
    if @at is some(at) {
      @sheet.lines[at].verdict.set(verdict)

      // A line with nothing in it would still count as unsaved work.
      is_blank = verdict is none and @sheet.lines[at].evidence.text().is_empty()
      if is_blank and skill is not none { _ = @sheet.lines.remove(at) }
    } else if verdict is not none {
      @sheet.lines.add().set(SheetLine { ..blank_line(name), verdict })
    }
  }

  <div class="card stack">
    <div class="skill-heading">
      <div>
        <div class="row">
          <h2>{name}</h2>
          if skill?.is_asked == true { <span class="badge primary">"Asked of you"</span> }
        </div>
        <p class="muted">{skill?.bar else ""}</p>
        if skill is none {
          <small class="danger">
            "This can no longer be marked. Choose Not tested to file the rest."
          </small>
        } else if skill?.weight == :unqualified {
          <small class="muted">
            "You aren't listed as qualified for this, so your mark would be advisory."
          </small>
        } else if skill?.weight == :echo {
          <small class="warning">
            "You can already see a qualified colleague's mark for this, so yours would be advisory, and won't count."
          </small>
        }
      </div>
      <div class="segmented" role="group" aria-label={name}>
        <button
          type="button"
          aria-label="{name}: Not tested"
          aria-pressed={@chosen is none}
          on.click={choose(none)}
        >
          "Not tested"
        </button>
        for verdict in Verdict.all key verdict {
          <button
            type="button"
            class="choose-{verdict.name}"
            aria-label="{name}: {verdict.label}"
            aria-pressed={@chosen == verdict}
            on.click={choose(verdict)}
          >
            {verdict.label}
          </button>
        }
      </div>
    </div>
    // Evidence stays in view if its skill has gone, or if it's too long, which stops the form.
    if @at is some(at)
        and (@chosen is not none or skill is none or @sheet.lines[at].evidence.value() is none) {
      <textarea
        aria-label="Evidence for {name}"
        placeholder="What did you see or hear?"
        value={edit @sheet.lines[at].evidence}
      ></textarea>
    }
  </div>
}

// A blank sheet has nothing to confirm. It's sent, and the server says what's missing.
fn confirm_marks(sheet: Sheet) -> Bool {
  verdicts = sheet.marks().map(mark => "{mark.skill}: {mark.verdict.label}.")
  if verdicts.is_empty() { return true }
  await dialog.confirm(
    "File these marks?",
    detail: "{verdicts.join(" ")} You can't change them afterward.",
    accept: "File them",
  )
}
