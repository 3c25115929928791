// One job.
import locale
import widgets/tabs
import ../../share/job_details { JobDetails }
import ../../share/lane { interviewer_lanes, manager_lanes }
import ../../src/board
import ../../src/jobs { ShownJob }
import ./job_actions { JobActions }
import ./job_board { JobBoard }
import ./job_skills { JobSkills }
import ./job_table { JobTable }
import ./layout { Shell }
import ./parts { BackLink }

table Tab | label: Str {
  board   | "Board"
  compare | "All candidates"
  skills  | "Skills and interviewers"
}

view JobScreen(id: Text, edit tab: Tab = :board) at "/jobs/{id}" in Shell {
  live job = await Server.jobs.one(id)
  live cards = await Server.board.cards(id)
  live taken = @cards.count(card => card.lane is :offer)

  <title>{@job.details.title}</title>
  <BackLink href="/">"Hiring"</BackLink>
  <header>
    <hgroup>
      <h1>{@job.details.title}</h1>
      <p>{summary(@job)}</p>
      <p class="limits">{limits_of(@job.details)}</p>
      if not @job.past_managers.is_empty() {
        <p class="past-managers">"Previously managed by {locale.list(@job.past_managers)}"</p>
      }
    </hgroup>
    if @job.is_mine { <JobActions job={@job} cards={@cards}/> }
  </header>
  if @job.is_closed { <p class="alert">"This job is closed."</p> }
  <div class="tab-bar">
    <tabs.Tabs
      id="job-views"
      aria-label="Views"
      items={Tab.all}
      selected={@tab}
      on.select={@tab = value}
    >
      view label(item) { {item.label} }
    </tabs.Tabs>
    if @job.is_mine {
      <span class="badge" class.success={@taken == @job.details.openings}>
        "{@taken} of {@job.details.openings.with_noun("opening", "openings")} taken"
      </span>
    }
  </div>
  <tabs.Panel id="job-views">
    match @tab {
      :board => <JobBoard
        cards={@cards}
        lanes={if @job.is_mine { manager_lanes } else { interviewer_lanes }}
      />
      :compare => <JobTable cards={@cards} skills={@job.details.skills}/>
      :skills => <JobSkills job={@job}/>
    }
  </tabs.Panel>
}

pub fn summary(job: ShownJob) -> Text {
  facts: List<Text> = [
    job.details.team,
    job.details.openings.with_noun("opening", "openings"),
    if job.is_mine { "Managed by you" } else { "Managed by {job.manager}" },
  ]
  facts.filter(fact => not fact.is_blank()).join(" · ")
}

fn limits_of(job: JobDetails) -> Text {
  skills =
    job.skill_limit.map(it => "Up to {it.with_noun("skill", "skills")}") else "No limit on skills"
  requests = job.request_limit.map(it => "Up to {it.with_noun("open request", "open requests")}")
    else "No limit on open requests"
  "{skills} per request · {requests} per colleague"
}
