// What a manager can do to their job as a whole.
import calls
import icons { Icon }
import widgets/dialog
import widgets/menus
import ../../src/board { Card }
import ../../src/closing
import ../../src/jobs { ShownJob }
import ./profile_dialogs { AddCandidateDialog }

pub view JobActions(job: ShownJob, cards: List<Card>) {
  live remaining = cards.filter(card => card.is_interviewing).map(card => card.id)
  live decision = calls.deciding_on(@remaining)
  var is_adding = false

  action close_job() {
    skip if running

    detail = "This withdraws {@remaining.size.with_noun("candidate", "candidates")} still interviewing. Offers stand."
    if await dialog.confirm("Close this job?", detail: detail, accept: "Close it") {
      await Server.closing.close_job(job.id, @decision.seen)
    }
  }

  <a class="button" href="/jobs/{job.id}/edit"><Icon name={icons.pencil}/>"Edit job"</a>
  if not job.is_closed {
    <button class="primary" on.click={@is_adding = true}>
      <Icon name={icons.plus}/>"Add a candidate"
    </button>
  }
  <menus.Menu aria-label="More" class="ghost icon">
    view label() { <Icon name={icons.ellipsis}/> }
    if job.is_closed {
      <menus.MenuItem on.click={Server.closing.reopen_job(job.id)}>"Reopen the job"</menus.MenuItem>
    } else {
      <menus.MenuItem on.click={close_job()}>"Close the job"</menus.MenuItem>
    }
  </menus.Menu>
  if @is_adding {
    <AddCandidateDialog job_id={job.id} on.close={@is_adding = false}/>
  }
}
