// The first screen: what's waiting for the user, and then the jobs that they're part of.
import icons { Icon }
import ../../share/lane { interviewer_lanes, manager_lanes }
import ../../src/account
import ../../src/board { Pipeline }
import ./job_screen { summary }
import ./layout { Shell }
import ./to_do_list { ToDoList }

view Home() at "/" in Shell {
  live me = await Server.account.me()
  live pipelines = await Server.board.pipelines()
  live is_manager = @me.role is not :interviewer
  live closed = @pipelines.filter(it => it.job.is_closed)

  <title>"Hiring"</title>
  <header>
    <h1>"Hiring"</h1>
    if @is_manager {
      <a class="button primary" href="/jobs/new"><Icon name={icons.plus}/>"Open a job"</a>
    }
  </header>
  if @pipelines.is_empty() {
    <NoJobs is_manager={@is_manager}/>
    return
  }
  <div class="home">
    <div class="stack"><h2>"Waiting on you"</h2><ToDoList pipelines={@pipelines}/></div>
    <div class="stack">
      <h2>"Your jobs"</h2>
      for it in @pipelines if not it.job.is_closed key it.job.id { <JobCard pipeline={it}/> }
      if not @closed.is_empty() {
        <details>
          <summary>{@closed.size.with_noun("closed job", "closed jobs")}</summary>
          <ul class="list">
            for it in @closed key it.job.id {
              <li><a href="/jobs/{it.job.id}">{it.job.details.title}</a></li>
            }
          </ul>
        </details>
      }
    </div>
  </div>
}

view JobCard(pipeline: Pipeline) {
  live job = pipeline.job
  live lanes = if @job.is_mine { manager_lanes } else { interviewer_lanes }

  <article class="card tile">
    <div>
      <h3><a href="/jobs/{@job.id}">{@job.details.title}</a></h3>
      <small class="muted">{summary(@job)}</small>
    </div>
    <dl class="lane-counts">
      for column in @lanes key column {
        count = pipeline.cards.count(card => card.lane == column)
        <div><dt>{column.label}</dt><dd class.muted={count == 0}>"{count}"</dd></div>
      }
    </dl>
  </article>
}

view NoJobs(is_manager: Bool) {
  if is_manager {
    <ol class="first-steps">
      <li class="card">
        <h2>"Invite your interviewers"</h2>
        <p>"Add colleagues under " <a href="/people">"People"</a> ". Each gets a link by email."</p>
      </li>
      <li class="card">
        <h2>"Describe the job"</h2>
        <p>"List its openings, the skills it requires, and who is qualified to judge each."</p>
      </li>
      <li class="card">
        <h2>"Fill the gaps, and decide"</h2>
        <p>
          "As scorecards come in, the board shows what's untested or disputed, and whom to ask."
        </p>
      </li>
    </ol>
  } else {
    <p class="empty">
      "A job will appear here once a hiring manager lists you as qualified for one of its skills."
    </p>
  }
}
