// How a half-written job or scorecard is kept, put back and erased. Its form has a
// `drafts.Autosave`, which stores the edits in the browser, for that account alone, and puts them
// back when the form next opens. src/half_written.tests has the tests.
import calls
import drafts { Summary }
import ../../share/marks { Sheet }
import ../../src/scorecards { SkillToMark }
import ./sheet_lines

// ## Keeping
// A draft is found by its screen's path and its name, and its rows by the name and file of their
// type. Changing any of those would strand the drafts that are already in browsers.

pub const job_draft_name = "job"

// What a scorecard's sheet begins with. Autosave puts nothing back if a line that the sheet began
// with was filled in and has since changed, so it now begins with none. An earlier release began
// with a line for every skill, and its drafts only go back over those.
pub table SheetStart | draft_name: Str {
  no_lines           | "marks"
  every_skill        | "scorecard"
}

pub fn SheetStart.for_this_screen() -> SheetStart {
  if drafts.exists(SheetStart.every_skill.draft_name) { :every_skill } else { :no_lines }
}

pub fn SheetStart.blank(self, skills: [SkillToMark]) -> Sheet {
  match self {
    :no_lines => Sheet { lines: [] }
    :every_skill => Sheet { lines: skills.map(skill => sheet_lines.blank(skill.name)) }
  }
}

// ## Putting back

// Whether this screen's scorecard has entries to put back, even if no skill is left to mark.
pub fn has_entries_waiting() -> Bool { drafts.exists(SheetStart.no_lines.draft_name) }

// A sheet that began with no lines is always put back.
pub view MarksNotPutBack(start: SheetStart, is_edited: Bool) {
  if start is :every_skill and has_stranded_draft(is_edited) {
    <p class="alert warning">
      "None of your earlier marks was put back, because the job has changed since you made them."
    </p>
  }
}

pub view JobEditsNotPutBack(is_edited: Bool) {
  if has_stranded_draft(is_edited) {
    <p class="alert warning">
      "None of your earlier edits was put back, including any choices of interviewers, because the job has changed since you made them."
    </p>
  }
}

// Whether this screen has a draft that Autosave couldn't put back, and only lists the text of.
// Nothing in a Summary says so, and it has to be found by counting. A form that shows edits
// accounts for one draft, and a form that shows none accounts for none. So any draft beyond that is
// stranded, unless they're all just being typed.
fn has_stranded_draft(is_edited: Bool) -> Bool {
  found = drafts.all.filter(draft => is_shown_or_stranded(draft))
  shown_in_form = if is_edited { 1 } else { 0 }
  found.size > shown_in_form and found.any(draft => draft.status is not :editing)
}

// This leaves out other screens' drafts, one that waits for "Continue here", and another tab's.
fn is_shown_or_stranded(draft: Summary) -> Bool {
  draft.has_form and not draft.can_continue and draft.status is not :elsewhere | :sending_elsewhere
}

// ## Erasing
// Autosave erases a draft when its form is saved, reset by "Cancel" or discarded.

// For "Sign out", so that nothing is left on a shared computer. Stet's `erase_unsent_at_sign_out`
// won't do, since it also erases when a session ends by itself.
pub fn erase_all() {
  // These reach only this account's drafts. `discard` tells an open form, but leaves a draft that's
  // being sent.
  for draft in copy drafts.all { drafts.discard(draft) }
  for key in Storage.keys(:unsent) { _ = Storage.set(:unsent, key, none) }
}

// The "Sign out" button also keeps this waiting, since a draft that was on its way is stored again
// if its save fails.
pub fn erase_again_at_sign_out() { await calls.at_sign_out(() => erase_all()) }
