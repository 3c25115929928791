// Where a manager makes an offer, declines, or records what happened next.
import calls
import locale
import router
import widgets/dialog
import ../../share/stage { Stage }
import ../../share/tally { Standing, Tally, skills_with }
import ../../src/candidates { ShownCandidate }
import ../../src/closing
import ../../src/decisions { Options }
import ./decision_history { History }
import ./offer_warnings { OfferWarnings }

pub view DecisionCard(candidate: ShownCandidate, options: Options) {
  live basis = options.basis
  live decision = calls.deciding_on(@basis)
  live obstacle = options.choices.filter_map(choice => choice.obstacle).first()
  var asked: Stage? = none

  <div class="card stack decision">
    <div class="row">
      <h2>"Decision"</h2>
      <span class="muted end">"{options.openings_left.with_noun("opening", "openings")} left"</span>
    </div>
    <p class="muted">{@obstacle else guidance(@basis.stage)}</p>
    <OfferWarnings differences={options.since_offer}/>
    <div class="row">
      for choice in options.choices {
        <button
          class.primary={choice.stage.takes_opening and choice.obstacle is none}
          disabled={choice.obstacle is not none}
          on.click={@asked = choice.stage}
        >
          {action_name(@basis.stage, choice.stage)}
        </button>
      }
      if @basis.stage.is_out() { <EraseButton candidate={candidate}/> }
    </div>
    if not options.history.is_empty() { <History history={options.history}/> }
  </div>

  if @asked is some(next) {
    <dialog.Dialog aria-label="Confirm the decision" on.close={@asked = none}>
      <form
        on.submit={
          await Server.decisions.decide(@decision.seen, next, form)
          if @asked == next { @asked = none }
        }
      >
        <hgroup><h2>{action_name(@basis.stage, next)}</h2><p>{candidate.profile.name}</p></hgroup>
        if next is :offered { <Concerns tallies={@basis.tallies}/> }
        if next is :hired { <OfferWarnings differences={options.since_offer}/> }
        <label>
          "Reason"
          <textarea name="reason"></textarea>
          <small>
            "Optional, and only for this job's manager. Nothing is sent to the candidate."
          </small>
        </label>
        <footer>
          <button class="primary">"Confirm"</button>
          <button type="button" on.click={@asked = none}>"Cancel"</button>
        </footer>
      </form>
    </dialog.Dialog>
  }
}

view EraseButton(candidate: ShownCandidate) {
  <button
    class="ghost"
    on.click={
      is_sure = await dialog.confirm(
        "Erase {candidate.profile.name}?",
        detail: "Their profile, scorecards and history are removed. This can't be undone.",
        accept: "Erase for good",
        is_destructive: true,
      )
      if is_sure {
        await Server.closing.erase_candidate(candidate.id)
        router.replace("/jobs/{candidate.job.id}")
      }
    }
  >
    "Erase"
  </button>
}

view Concerns(tallies: List<Tally>) {
  for standing in [Standing.failed, Standing.disputed] key standing {
    skills = skills_with(tallies, standing)
    if not skills.is_empty() {
      <p class="alert warning">"{standing.label}: {locale.list(skills)}"</p>
    }
  }
}

table guidance(current: Stage) -> Str {
  :interviewing           => "Every skill has been judged, so you can decide."
  :offered                => "This offer holds an opening until they answer."
  :hired                  => "They've accepted, which fills an opening."
  :declined or :withdrawn => "They're no longer in the running."
}

table action_name(current: Stage, next: Stage) -> Str {
  _        | :offered      => "Make an offer"
  _        | :declined     => "Decline"
  _        | :hired        => "They accepted"
  :offered | :withdrawn    => "They turned it down"
  _        | :withdrawn    => "Mark as withdrawn"
  :offered | :interviewing => "Take back the offer"
  _        | :interviewing => "Reopen interviews"
}
