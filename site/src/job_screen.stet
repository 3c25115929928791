// One job.
import icons { Icon }
import ../../src/jobs { ShownJob }
import ./job_skills { JobSkills }
import ./layout { Shell }
import ./parts { BackLink }
import ./profile_dialogs { AddCandidateDialog }

view JobScreen(id: Text) at "/jobs/{id}" in Shell {
  live job = await Server.jobs.one(id)
  var is_adding = false

  <title>{@job.details.title}</title>
  <BackLink href="/">"Hiring"</BackLink>
  <header>
    <hgroup><h1>{@job.details.title}</h1><p>{summary(@job)}</p></hgroup>
    if @job.is_mine {
      <a class="button" href="/jobs/{id}/edit"><Icon name={icons.pencil}/>"Edit job"</a>
      <button class="primary" on.click={@is_adding = true}>
        <Icon name={icons.plus}/>"Add a candidate"
      </button>
    }
  </header>
  <JobSkills job={@job}/>
  if @is_adding {
    <AddCandidateDialog job_id={id} on.close={@is_adding = false}/>
  }
}

pub fn summary(job: ShownJob) -> Text {
  facts: List<Text> = [
    job.details.team,
    job.details.openings.with_noun("opening", "openings"),
    if job.is_mine { "Managed by you" } else { "Managed by {job.manager}" },
  ]
  facts.filter(fact => not fact.is_blank()).join(" · ")
}
