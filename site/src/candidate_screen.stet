// One candidate.
import avatar { Avatar }
import icons { Icon }
import ../../share/profile { href_of }
import ../../src/candidates { ShownCandidate }
import ../../src/decisions
import ../../src/follow_ups
import ../../src/opt_outs
import ../../src/results
import ../../src/scorecards
import ./badges { StageBadge }
import ./decision_card { DecisionCard }
import ./layout { Shell }
import ./my_interview { MyInterview }
import ./opt_out_views { OptOutList }
import ./panel_card { PanelCard }
import ./parts { BackLink }
import ./profile_dialogs { EditProfileDialog }
import ./results_view { ResultsView }
import ./sealed { Sealed }

view CandidateScreen(id: Text) at "/candidates/{id}" in Shell {
  live candidate = await Server.candidates.one(id)
  live found = await Server.results.of(id)
  live mine = await Server.scorecards.my_part(id)
  live plan = await Server.follow_ups.plan(id)
  live said_no = await Server.opt_outs.of(id)
  live options = await Server.decisions.options(id)

  <title>{@candidate.profile.name}</title>
  <BackLink href="/jobs/{@candidate.job.id}">{@candidate.job.details.title}</BackLink>
  <ProfileHeader candidate={@candidate}/>
  <div class="candidate">
    <div class="stack">
      if @found is some(found) {
        <ResultsView found={found}/>
      } else {
        <Sealed candidate={@candidate}/>
      }
    </div>
    <aside class="stack">
      if @mine is some(mine) {
        <MyInterview candidate={@candidate} mine={mine} my_no={copy @said_no.first()}/>
      }
      if @plan is some(plan) { <PanelCard candidate_id={id} plan={plan}/> }
      if @candidate.job.is_mine and not @said_no.is_empty() { <OptOutList said_no={@said_no}/> }
      if @options is some(options) {
        <DecisionCard candidate={@candidate} options={options}/>
      }
    </aside>
  </div>
}

view ProfileHeader(candidate: ShownCandidate) {
  live about = candidate.profile
  var is_editing = false

  <header class="profile">
    <Avatar name={@about.name} aria-hidden="true"/>
    <hgroup>
      <h1>{@about.name}</h1>
      <p class="row">
        <StageBadge current={candidate.stage} is_interviewing={candidate.is_interviewing}/>
        {@about.headline}
      </p>
    </hgroup>
    if href_of(@about.link) is some(link) {
      <a class="button ghost" href={link} target="_blank" rel="noreferrer">
        <Icon name={icons.external_link}/>"Résumé"
      </a>
    }
    if candidate.job.is_mine {
      <button class="ghost" on.click={@is_editing = true}>
        <Icon name={icons.pencil}/>"Edit profile"
      </button>
    }
  </header>
  if not @about.background.is_blank() { <p class="prose">{@about.background}</p> }
  if @is_editing {
    <EditProfileDialog candidate={candidate} on.close={@is_editing = false}/>
  }
}
