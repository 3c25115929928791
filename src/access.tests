import calls { Seen }
import server/access_test { Customer }
import server/scenarios { anonymous }
import server/two_worlds
import ../share/job_details { JobDetails, Skill }
import ../share/profile { Profile }
import ./account { signed_in }
import ./main { play }
import ./people { invited }
import ./team { Member, asking, filing, member }
import ./jobs
import ./candidates
import ./decisions
import ./closing
import ./opt_outs

// This fails if a user can see or change what's another's, or use what's only for a higher role. It
// finds each export by itself.
test "each route keeps users apart" with scenarios {
  set_time_limit(5m)
  access_test.run(play, set_up_team, [
    :shared("/_calls/reset/*"),
    // It's one company, so a manager may look up any colleague, and put them on a job.
    :shared("/_calls/people/*"),
    :shared_input("/_calls/jobs/open /_calls/jobs/update", "judge_ids"),
  ])
}

test "an interviewer can't tell what a colleague's email address is" with scenarios {
  set_time_limit(5m)
  two_worlds.run(play, worlds => {
    (admin, (bo, _)) = (signed_in("admin"), invited("bo"))
    _ = worlds.secretly_either(
      owner: admin,
      outsiders: [bo, anonymous()],
      () => admin.post_call(Server.people.invite("Ann", "ann@example.com", :interviewer)),
      () => admin.post_call(Server.people.invite("Ann", "amy@example.com", :interviewer)),
    )
  })
}

// List what a lower role may use after `except`, so that a route that's added later is refused too.
const only_for_managers = """
  /_calls/* except /_calls/account/* /_calls/reset/* /_calls/session /_calls/sign_out
  /_calls/jobs/one /_calls/board/* /_calls/candidates/one /_calls/results/of
  /_calls/scorecards/* /_calls/decisions/options /_calls/follow_ups/plan /_calls/opt_outs/*
  /_calls/pass_rates/of
  """

const only_for_admins = """
  /_calls/people/* except /_calls/people/list /_calls/people/invite /_calls/people/withdraw
  """

// This is called for each of two hiring teams, on one server. If the test can't make an export
// work, it prints a line to add here.
fn set_up_team(name: Str) -> Customer {
  (manager, judge) = (member(name, :manager), member("judge-{name}"))
  ((signed_out, absent_id), admin) = (invited("old-{name}"), signed_in("admin"))
  expect signed_out.post("/_calls/sign_out", "").status() == 204
  (leaver, leaver_id) = invited("left-{name}", :manager)
  busy = member("busy-{name}")
  set_up_job(name, manager, judge, busy, absent_id)
  Customer {
    people: [manager.client, judge.client, busy.client],
    staff: [copy admin],
    staff_only: ["/_calls/handover/*"],
    refused: [
      (signed_out, "/_calls/account/me"),
      (manager.client, only_for_admins),
      (judge.client, only_for_managers),
    ],
    leavers: [(leaver, admin.new_call(Server.people.set_disabled(leaver_id, true)))],
  }
}

fn set_up_job(name: Str, manager: Member, judge: Member, busy: Member, absent_id: Text) {
  skills = [1, 2].map(id => Skill {
    id,
    name: "{name}-skill-{id}",
    judge_ids: [judge.id, busy.id, absent_id],
  })

  job = manager.send(Server.jobs.open(JobDetails { title: "{name}'s job", skills }))
  candidate = manager.send(Server.candidates.add(job, Profile { name: "{name}'s candidate" }))
  judge.send(filing(candidate, "+{name}-skill-1"))
  manager.send(asking(candidate, judge, "{name}-skill-2"))
  manager.send(asking(candidate, busy, "{name}-skill-2"))
  busy.send(Server.opt_outs.turn_down(candidate, "{name}'s colleague is busy"))

  dropout = manager.send(Server.candidates.add(job, Profile { name: "{name}'s dropout" }))
  basis = manager.send(Server.decisions.options(dropout))?.basis else never
  manager.send(Server.decisions.decide(Seen.of(basis), :withdrawn, "{name}'s reason"))

  old_job = manager.send(Server.jobs.open(JobDetails { title: "{name}'s old job", skills }))
  manager.send(Server.closing.close_job(old_job, Seen.of([])))
}
