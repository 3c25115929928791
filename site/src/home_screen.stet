// The first screen, which lists the jobs that the user manages or interviews for.
import icons { Icon }
import ../../src/account
import ../../src/jobs
import ./layout { Shell }

view Home() at "/" in Shell {
  live me = await Server.account.me()
  live my_jobs = await Server.jobs.list()

  <header>
    <h1>"Hiring"</h1>
    if @me.role is not :interviewer {
      <a class="button primary" href="/jobs/new"><Icon name={icons.plus}/>"Open a job"</a>
    }
  </header>
  <ul class="list">
    for job in @my_jobs { <li><a href="/jobs/{job.id}">{job.details.title}</a></li> }
  </ul>
}
