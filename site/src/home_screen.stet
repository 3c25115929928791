// The first screen, which lists the jobs that the user manages or interviews for.
import ../../src/jobs
import ./layout { Shell }

view Home() at "/" in Shell {
  live my_jobs = await Server.jobs.list()

  <h1>"Jobs"</h1>
  <ul class="list">
    for job in @my_jobs { <li>{job.details.title}</li> }
  </ul>
}
