// The screens that open a job and edit one, which share their fields.
import drafts
import editing { Draft }
import icons { Icon }
import router
import ../../share/job_details { JobDetails, max_skills }
import ../../src/account
import ../../src/jobs
import ../../src/people { Person }
import ./half_written { JobEditsNotPutBack }
import ./layout { Field, Shell }
import ./parts { BackLink }
import ./skill_fields { SkillFields }

view NewJob() at "/jobs/new" in Shell {
  live me = await Server.account.me()
  live everyone = await Server.people.list()
  var draft = Draft<JobDetails>.blank().preset((edit new) => {
    new.skills.add().id.set(0)
    new.skill_limit.set(3)
    new.request_limit.set(5)
  })

  <title>"Open a job"</title>
  <BackLink href="/">"Hiring"</BackLink>
  <h1>"Open a job"</h1>
  <form
    class="job-form"
    edits={edit @draft}
    key={1}
    on.submit={
      id = await Server.jobs.open(form)
      router.push("/jobs/{id}")
    }
  >
    <JobFields job={edit @draft} colleagues={@everyone.filter(it => it.id != @me.id)}/>
    <drafts.Autosave name={half_written.job_draft_name}/>
    <footer>
      <button class="primary">"Open the job"</button>
      <button
        type="button"
        on.click={
          form.reset()
          router.push("/")
        }
      >
        "Cancel"
      </button>
    </footer>
  </form>
}

view EditJob(id: Text) at "/jobs/{id}/edit" in Shell {
  live me = await Server.account.me()
  live everyone = await Server.people.list()
  live job = await Server.jobs.one(id)
  var draft = Draft.of(@job.details)

  <title>"Edit {@job.details.title}"</title>
  <BackLink href="/jobs/{id}">{@job.details.title}</BackLink>
  <h1>"Edit the job"</h1>
  <JobEditsNotPutBack is_edited={@draft.value() != @job.details}/>
  <form
    class="job-form"
    edits={edit @draft}
    key={id}
    on.submit={
      await Server.jobs.update(id, form)
      router.push("/jobs/{id}")
    }
  >
    <JobFields
      job={edit @draft}
      saved={@job.details}
      colleagues={@everyone.filter(it => it.id != @me.id)}
    />
    <drafts.Autosave name={half_written.job_draft_name}/>
    <footer>
      <button class="primary">"Save"</button>
      <button
        type="button"
        on.click={
          form.reset()
          router.push("/jobs/{id}")
        }
      >
        "Cancel"
      </button>
    </footer>
  </form>
}

view JobFields(edit job: Draft<JobDetails>, colleagues: List<Person>, saved: JobDetails? = none) {
  <div class="job-basics">
    <Field label="Title" value={edit @job.title} required/>
    <Field label="Team or location" value={edit @job.team}/>
    <Field label="Openings" type="number" value={edit @job.openings} required/>
  </div>
  <hgroup>
    <h2>"Required skills"</h2>
    <p>
      "Each needs a qualified interviewer's mark before you can decide. You'll see every mark, so you can't be one of the interviewers."
    </p>
  </hgroup>
  for at, skill in @job.skills {
    // allow(old-index): nothing in SkillFields waits before it edits its skill.
    <SkillFields
      skill={edit @job.skills[at]}
      number={at + 1}
      saved={copy saved?.skills.first_where(it => it.id == skill.id.value())}
      colleagues={colleagues}
      can_remove={@job.skills.size > 1}
      on.remove={@job.skills.retain(other => other.id.value() != skill.id.value())}
    />
  }
  <div class="row">
    <button
      type="button"
      disabled={@job.skills.size >= max_skills}
      on.click={@job.skills.add().id.set(Random.below(1 << 50))}
    >
      <Icon name={icons.plus}/>"Add a skill"
    </button>
    <small class="muted">"{@job.skills.size} of up to {max_skills}"</small>
  </div>
  <hgroup>
    <h2>"Limits"</h2>
    <p>
      "Nobody is suggested or asked for more than this. Blank means no limit. Lowering one leaves existing requests alone."
    </p>
  </hgroup>
  <div class="columns">
    <Field label="Most skills in one request" type="number" value={edit @job.skill_limit}/>
    <Field label="Most open requests per colleague" type="number" value={edit @job.request_limit}/>
  </div>
}
