// An interviewer's own part in a candidate's interviews.
import locale
import ../../src/candidates { ShownCandidate }
import ../../src/scorecards { MyPart }
import ./parts { DueDate }

pub view MyInterview(candidate: ShownCandidate, mine: MyPart) {
  <div class="card stack my-interview">
    <div class="row"><h2>"Your interview"</h2><DueDate due={mine.request?.due}/></div>
    if mine.request is some(request) {
      <p><strong>"Please test {locale.list(request.skills)}."</strong></p>
    }
    if not candidate.is_interviewing {
      <p class="muted">"Interviews have ended, so no more scorecards can be filed."</p>
    } else if not mine.has_filed {
      <p class="muted">"Once you've filed your scorecard, you'll see everyone else's."</p>
      <a class="button primary" href="/candidates/{candidate.id}/scorecard">
        "Write your scorecard"
      </a>
    } else {
      <p class="muted">"You've filed your scorecard, and its marks are final."</p>
      if not mine.unmarked.is_empty() {
        <a class="button" href="/candidates/{candidate.id}/scorecard">"Mark more skills"</a>
      }
    }
  </div>
}
