// An interviewer's own part in a candidate's interviews.
import locale
import ../../src/candidates { ShownCandidate }
import ../../src/opt_outs { ShownOptOut }
import ../../src/records { OptOutKind }
import ../../src/scorecards { MyPart }
import ./opt_out_views { OptOutDialog }
import ./parts { DueDate }

pub view MyInterview(candidate: ShownCandidate, mine: MyPart, my_no: ShownOptOut?) {
  live has_stood_aside = my_no?.kind == :stood_aside
  live may_stand_aside = candidate.is_interviewing and not mine.has_filed and not @has_stood_aside
  var confirming: OptOutKind? = none

  <div class="card stack my-interview">
    <div class="row"><h2>"Your interview"</h2><DueDate due={mine.request?.due}/></div>
    if mine.request is some(request) {
      <p><strong>"Please test {locale.list(request.skills)}."</strong></p>
    }
    if my_no is some(it) {
      <div class="my-no">
        <strong>
          if @has_stood_aside {
            "You stood aside from this candidate."
          } else {
            "You turned down a request for this candidate."
          }
        </strong>
        if not it.reason.is_blank() { <p>{it.reason}</p> }
      </div>
    }
    if not candidate.is_interviewing {
      <p class="muted">"Interviews have ended, so no more scorecards can be filed."</p>
    } else if @has_stood_aside {
      <p class="muted">"You can't file a scorecard for them, and their marks stay sealed."</p>
    } else if not mine.has_filed {
      <p class="muted">"Once you've filed your scorecard, you'll see everyone else's."</p>
      <a class="button primary" href="/candidates/{candidate.id}/scorecard">
        "Write your scorecard"
      </a>
    } else {
      <p class="muted">"You've filed your scorecard, and its marks are final."</p>
      if not mine.unmarked.is_empty() {
        <a class="button" href="/candidates/{candidate.id}/scorecard">"Mark more skills"</a>
      }
    }
    if mine.request is not none or @may_stand_aside {
      <div class="row ways-out">
        if mine.request is not none {
          <button on.click={@confirming = :turned_down}>"Turn down"</button>
        }
        if @may_stand_aside {
          <button on.click={@confirming = :stood_aside}>"Stand aside"</button>
        }
      </div>
    }
  </div>
  if @confirming is some(kind) {
    <OptOutDialog candidate={candidate} kind={kind} on.close={@confirming = none}/>
  }
}
