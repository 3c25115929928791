// The form on which an interviewer marks a candidate.
import drafts
import editing { Draft }
import router
import unicode
import widgets/dialog
import widgets/toasts
import ../../share/job_details { Note }
import ../../share/marks { Sheet, SheetLine, Verdict }
import ../../src/candidates
import ../../src/opt_outs
import ../../src/scorecards { MyPart, SkillToMark }
import ./layout { Shell }
import ./parts { BackLink }

view ScorecardScreen(id: Text) at "/candidates/{id}/scorecard" in Shell {
  live candidate = await Server.candidates.one(id)
  live mine = await Server.scorecards.my_part(id)
  live said_no = await Server.opt_outs.of(id)
  live name = @candidate.profile.name

  <title>"Scorecard for {@name}"</title>
  <BackLink href="/candidates/{id}">{@name}</BackLink>
  <hgroup>
    <h1>"Scorecard for {@name}"</h1>
    <p>"{@candidate.job.details.title}. Mark only the skills that you tested."</p>
  </hgroup>
  if not @candidate.is_interviewing {
    <p class="alert warning">"Interviews have ended, so no more scorecards can be filed."</p>
  } else if @mine is not none and @said_no.any(it => it.kind is :stood_aside) {
    <p class="alert warning">
      "You stood aside from this candidate, so no scorecard of yours is taken."
    </p>
  }
  match @mine {
    none => <p class="empty">"Only this job's interviewers can file a scorecard."</p>
    some(mine) if mine.unmarked.is_empty() => <p class="empty">"You've marked every skill."</p>
    some(mine) => <ScorecardForm candidate_id={id} mine={mine}/>
  }
}

view ScorecardForm(candidate_id: Text, mine: MyPart) {
  live blank = Sheet { lines: mine.unmarked.map(blank_line) }

  // allow(unchecked-edit): this only adds a scorecard. It follows `blank` to keep up with the job.
  var draft = Draft.of(@blank)

  <form
    class="scorecard-form"
    edits={edit @draft}
    key={candidate_id}
    on.submit={
      if await confirm_marks(form) {
        await Server.scorecards.file(candidate_id, form)
        toasts.show("Your scorecard is filed.", kind: :success)
        router.push("/candidates/{candidate_id}")
      }
    }
  >
    for at, line in @draft.lines {
      skill = mine.unmarked.first_where(it => it.name == line.skill.text())
      <LineFields line={edit @draft.lines[at]} skill={skill}/>
    }
    <label>"Overall impression" <textarea value={edit @draft.summary}></textarea></label>
    <drafts.Autosave name="scorecard"/>
    <footer><button class="primary">"File scorecard"</button></footer>
  </form>
}

fn blank_line(skill: SkillToMark) -> SheetLine {
  SheetLine { name_key: unicode.name_key(skill.name), skill: skill.name }
}

// `skill` is none if the manager has dropped it since this line was filled in.
view LineFields(edit line: Draft<SheetLine>, skill: SkillToMark?) {
  live name: Text = @line.skill.text()
  live chosen = if @line.verdict.is_on() { Verdict.from_name(@line.verdict.text()) } else { none }

  <div class="card stack">
    <div class="skill-heading">
      <div>
        <div class="row">
          <h2>{@name}</h2>
          if skill?.is_asked == true { <span class="badge primary">"Asked of you"</span> }
        </div>
        <p class="muted">{skill?.bar else ""}</p>
        if skill is none {
          <small class="danger">
            "This can no longer be marked. Choose Not tested to file the rest."
          </small>
        } else if skill?.weight == :unqualified {
          <small class="muted">
            "You aren't listed as qualified for this, so your mark would be advisory."
          </small>
        } else if skill?.weight == :echo {
          <small class="warning">
            "You can already see a qualified colleague's mark for this, so yours would be advisory, and won't count."
          </small>
        }
      </div>
      <div class="segmented" role="group" aria-label={@name}>
        <button
          type="button"
          aria-label="{@name}: Not tested"
          aria-pressed={@chosen is none}
          on.click={@line.verdict.switch(false)}
        >
          "Not tested"
        </button>
        for verdict in Verdict.all key verdict {
          <button
            type="button"
            class="choose-{verdict.name}"
            aria-label="{@name}: {verdict.label}"
            aria-pressed={@chosen == verdict}
            on.click={@line.verdict.set(verdict)}
          >
            {verdict.label}
          </button>
        }
      </div>
    </div>
    // Evidence that's too long stops the form, so it has to stay in view.
    if @chosen is not none or Note.of(@line.evidence.text()) is none {
      <textarea
        aria-label="Evidence for {@name}"
        placeholder="What did you see or hear?"
        value={edit @line.evidence}
      ></textarea>
    }
  </div>
}

// A blank sheet has nothing to confirm. It's sent, and the server says what's missing.
fn confirm_marks(sheet: Sheet) -> Bool {
  verdicts = sheet.marks().map(mark => "{mark.skill}: {mark.verdict.label}.")
  if verdicts.is_empty() { return true }
  await dialog.confirm(
    "File these marks?",
    detail: "{verdicts.join(" ")} You can't change them afterward.",
    accept: "File them",
  )
}
