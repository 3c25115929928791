import server/scenarios { anonymous }
import ../share/job_details { Skill }
import ./main { play }
import ./team { hiring_team, member }

with scenarios

test "a job is seen by its manager and its interviewers, and by nobody else" {
  play(() => {
    team = hiring_team()
    expect team.mia.send(Server.jobs.list()).map(job => job.is_mine) == [true]
    expect team.di.send(Server.jobs.list()).map(job => job.is_mine) == [false]

    outsider = member("oz", each(:interviewer, :manager, :admin))
    expect outsider.send(Server.jobs.list()).is_empty()
    expect outsider.send(Server.jobs.one(team.job)) fails e and e.kind is :not_found
    expect anonymous().send(Server.jobs.one(team.job)) fails e and e.kind is :signed_out
  })
}

test "an interviewer can't open a job, and only its own manager can change one" {
  play(() => {
    team = hiring_team()
    details = team.details()
    expect team.ann.refusal(Server.jobs.open(details)) == "Only a hiring manager can do that."

    change = Server.jobs.update(team.job, Edit.of(details, JobDetails { ..details, openings: 9 }))
    expect team.ann.refusal(change) == "Only this job's hiring manager can do that."
    expect member("oz", :admin).send(change) fails e and e.kind is :not_found
  })
}

test "a job can't list a skill twice, a stranger, or its own manager" {
  play(() => {
    team = hiring_team()
    expect team.edit_job(job => job.skills.push(Skill { id: 4, name: " coding" })) fails e
      and e.message == "That skill is already listed."
    expect team.edit_job(job => job.skills[0].judge_ids.push("nobody")) fails e
      and e.message == "One of those interviewers has no account."
    expect team.edit_job(job => job.skills[0].judge_ids.push(team.mia.id)) fails e
      and e.message.contains("can't interview for it")
  })
}
