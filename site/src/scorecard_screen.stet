// The form on which an interviewer marks a candidate.
import drafts
import editing { Draft }
import router
import widgets/dialog
import widgets/toasts
import ../../share/job_details { SkillKey, SkillName }
import ../../share/marks { Sheet, Verdict }
import ../../src/candidates
import ../../src/opt_outs
import ../../src/scorecards { MyPart, SkillToMark }
import ./half_written { MarksNotPutBack, SheetStart }
import ./layout { Shell }
import ./parts { BackLink }
import ./sheet_lines

view ScorecardScreen(id: Text) at "/candidates/{id}/scorecard" in Shell {
  live candidate = await Server.candidates.one(id)
  live mine = await Server.scorecards.my_part(id)
  live said_no = await Server.opt_outs.of(id)
  live name = @candidate.profile.name

  <title>"Scorecard for {@name}"</title>
  <BackLink href="/candidates/{id}">{@name}</BackLink>
  <hgroup>
    <h1>"Scorecard for {@name}"</h1>
    <p>"{@candidate.job.details.title}. Mark only the skills that you tested."</p>
  </hgroup>
  if not @candidate.is_interviewing {
    <p class="alert warning">"Interviews have ended, so no more scorecards can be filed."</p>
  } else if @mine is not none and @said_no.any(it => it.kind is :stood_aside) {
    <p class="alert warning">
      "You stood aside from this candidate, so no scorecard of yours is taken."
    </p>
  }
  if @mine is some(mine) {
    if mine.unmarked.is_empty() { <p class="empty">"You've marked every skill."</p> }
    if not mine.unmarked.is_empty() or half_written.has_entries_waiting() {
      <ScorecardForm candidate_id={id} mine={mine}/>
    }
  } else {
    <p class="empty">"Only this job's interviewers can file a scorecard."</p>
  }
}

view ScorecardForm(candidate_id: Text, mine: MyPart) {
  var start = SheetStart.for_this_screen()
  live blank = @start.blank(mine.unmarked)

  // allow(unchecked-edit): this only adds a scorecard.
  var draft = Draft.of(@blank)
  live names = sheet_lines.skills_to_show(@draft, mine.unmarked)

  <MarksNotPutBack start={@start} is_edited={@draft.value() != @blank}/>
  <form
    class="scorecard-form"
    edits={edit @draft}
    key={candidate_id}
    on.submit={
      sheet_lines.arrange_as(edit @draft, @names)
      if await confirm_marks(form) {
        await Server.scorecards.file(candidate_id, form)
        toasts.show("Your scorecard is filed.", kind: :success)
        router.push("/candidates/{candidate_id}")
      }
    }
  >
    for name in @names key SkillKey(name).text {
      skill = mine.unmarked.first_where(it => it.name == name)
      <SkillRow sheet={edit @draft} name={name} skill={skill}/>
    }
    <label>"Overall impression" <textarea value={edit @draft.summary}></textarea></label>
    <drafts.Autosave name={@start.draft_name}/>
    <footer><button class="primary">"File scorecard"</button></footer>
  </form>
}

// `skill` is none if it can no longer be marked, as when the manager has dropped it.
view SkillRow(edit sheet: Draft<Sheet>, name: SkillName, skill: SkillToMark?) {
  live at = sheet_lines.position_of(@sheet, name)
  live chosen = if @at is some(at) { @sheet.lines[at].verdict.value() else none } else { none }

  fn choose(verdict: Verdict?) {
    sheet_lines.set_verdict(edit @sheet, name, verdict, is_markable: skill is not none)
  }

  <div class="card stack">
    <div class="skill-heading">
      <div>
        <div class="row">
          <h2>{name}</h2>
          if skill?.is_asked == true { <span class="badge primary">"Asked of you"</span> }
        </div>
        <p class="muted">{skill?.bar else ""}</p>
        if skill is none {
          <small class="danger">
            "This can no longer be marked. Choose Not tested to file the rest."
          </small>
        } else if skill?.weight == :unqualified {
          <small class="muted">
            "You aren't listed as qualified for this, so your mark would be advisory."
          </small>
        } else if skill?.weight == :echo {
          <small class="warning">
            "You can already see a qualified colleague's mark for this, so yours would be advisory, and won't count."
          </small>
        }
      </div>
      <div class="segmented" role="group" aria-label={name}>
        <button
          type="button"
          aria-label="{name}: Not tested"
          aria-pressed={@chosen is none}
          on.click={choose(none)}
        >
          "Not tested"
        </button>
        for verdict in Verdict.all key verdict {
          <button
            type="button"
            class="choose-{verdict.name}"
            aria-label="{name}: {verdict.label}"
            aria-pressed={@chosen == verdict}
            on.click={choose(verdict)}
          >
            {verdict.label}
          </button>
        }
      </div>
    </div>
    // Evidence stays in view if its skill has gone, or if it's too long, which stops the form.
    if @at is some(at)
        and (@chosen is not none or skill is none or @sheet.lines[at].evidence.value() is none) {
      <textarea
        aria-label="Evidence for {name}"
        placeholder="What did you see or hear?"
        value={edit @sheet.lines[at].evidence}
      ></textarea>
    }
  </div>
}

// A blank sheet has nothing to confirm. It's sent, and the server says what's missing.
fn confirm_marks(sheet: Sheet) -> Bool {
  verdicts = sheet.marks().map(mark => "{mark.skill}: {mark.verdict.label}.")
  if verdicts.is_empty() { return true }
  await dialog.confirm(
    "File these marks?",
    detail: "{verdicts.join(" ")} You can't change them afterward.",
    accept: "File them",
  )
}
