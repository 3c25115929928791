import calls { Edit }
import test_tabs { css }
import server/scenarios
import ./jobs
import ./main { play }
import ./people
import ./results
import ./team { Member, Team, giving, hiring_team, member }

with scenarios

test "a manager who is demoted loses their job, and can't then interview for it" with test_tabs {
  play(() => {
    (team, admin, max) = (hiring_team(), member("oz", :admin), member("max", :manager))
    kim = team.judged_candidate("Kim")
    admin.send(Server.people.set_role(team.mia.id, :interviewer))
    expect team.mia.send(Server.results.of(kim)) fails e and e.kind is :not_found

    tab = admin.open_tab("/people")
    expect tab.is_visible("Needs a manager")
    tab.click("Hand over Engineer")
    tab.type("New manager", "max")
    tab.click("Hand it over")
    expect tab.texts(css(".assignments small")) == ["max"]
    expect max.send(Server.results.of(kim))?.scorecards.size == 2

    seen = max.send(Server.jobs.one(team.job)).details
    var with_mia = copy seen
    with_mia.skills[0].judge_ids.push(team.mia.id)
    expect max.refusal(Server.jobs.update(team.job, Edit.of(seen, with_mia)))
      .contains("can't interview for it")
  })
}

test "a job can't go to one of its interviewers, and only an admin hands one over" {
  play(() => {
    (team, admin) = (hiring_team(), member("oz", :admin))
    team.edit_job(job => job.skills[0].judge_ids.push(admin.id))
    expect admin.refusal(giving(admin, admin)) == "oz interviews for this job, so can't manage it."
    expect admin.refusal(giving(admin, member("ed"))) == "Choose a hiring manager."
    expect team.mia.refusal(giving(admin, admin)) == "Only an admin can do that."
  })
}

fn past_managers_seen_by(reader: Member, team: Team) -> List<Text> {
  reader.open_tab("/jobs/{team.job}").texts(css(".past-managers"))
}

test "a job that's handed over and back names whoever had it, to all of its team" with test_tabs {
  play(() => {
    (team, admin, max) = (hiring_team(), member("oz", :admin), member("max", :manager))
    reader = each(team.mia, team.ann)
    expect past_managers_seen_by(reader, team).is_empty()
    for to in [max, team.mia, max, team.mia] { admin.send(giving(admin, to)) }
    expect past_managers_seen_by(reader, team) == ["Previously managed by max"]
  })
}

test "past managers are named earliest first, even after they've left" with test_tabs {
  play(() => {
    (team, admin, max) = (hiring_team(), member("oz", :admin), member("max", :manager))
    for to in [max, team.mia, admin] { admin.send(giving(admin, to)) }
    admin.send(Server.people.set_disabled(max.id, true))
    expect past_managers_seen_by(team.ann, team) == ["Previously managed by mia and max"]
  })
}

test "a handover is refused if the job has changed hands since the admin looked" with test_tabs {
  play(() => {
    (team, oz, max) = (hiring_team(), member("oz", :admin), member("max", :manager))
    taking_over = giving(oz, oz)
    other_admin = member("al", :admin)
    other_admin.send(giving(other_admin, max))
    expect oz.send(taking_over) fails e
      and e.code == "changed_elsewhere"
      and e.message.contains("has changed since")

    tab = team.ann.open_tab("/jobs/{team.job}")
    expect tab.is_visible("1 opening · Managed by max")
    expect tab.is_visible("Previously managed by mia")
  })
}
