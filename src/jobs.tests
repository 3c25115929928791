import test_tabs { css }
import server/scenarios { anonymous, wait }
import ../share/job_details { Skill }
import ./main { play }
import ./team { hiring_team, member, pick_judge }
import ./board
import ./people

with scenarios

test "a job is seen by its manager and its interviewers, and by nobody else" {
  play(() => {
    team = hiring_team()
    expect team.mia.send(Server.board.pipelines()).map(it => it.job.is_mine) == [true]
    expect team.di.send(Server.board.pipelines()).map(it => it.job.is_mine) == [false]

    outsider = member("oz", each(:interviewer, :manager, :admin))
    expect outsider.send(Server.board.pipelines()).is_empty()
    expect outsider.send(Server.jobs.one(team.job)) fails e and e.kind is :not_found
    expect anonymous().send(Server.jobs.one(team.job)) fails e and e.kind is :signed_out
  })
}

test "an interviewer can't open a job, and only its own manager can change one" {
  play(() => {
    team = hiring_team()
    details = team.details()
    expect team.ann.refusal(Server.jobs.open(details)) == "Only a hiring manager can do that."

    change = Server.jobs.update(team.job, Edit.of(details, JobDetails { ..details, openings: 9 }))
    expect team.ann.refusal(change) == "Only this job's hiring manager can do that."
    expect member("oz", :admin).send(change) fails e and e.kind is :not_found
  })
}

test "a job can't list a skill twice, a stranger, or its own manager" {
  play(() => {
    team = hiring_team()
    expect team.edit_job(job => job.skills.push(Skill { id: 4, name: " coding" })) fails e
      and e.message == "That skill is already listed."
    expect team.edit_job(job => job.skills[0].judge_ids.push("nobody")) fails e
      and e.message == "One of those interviewers has no account."
    expect team.edit_job(job => job.skills[0].judge_ids.push(team.mia.id)) fails e
      and e.message.contains("can't interview for it")
  })
}

test "punctuation tells skills apart, though not colleagues" {
  play(() => {
    team = hiring_team()
    team.edit_job(job => { (job.skills[0].name, job.skills[1].name) = ("C", "C++") })
    expect team.details().skills.map(it => it.name) == ["C", "C++", "Writing"]
  })
}

test "a job can't list an interviewer twice for a skill, or give two skills one id" {
  play(() => {
    team = hiring_team()
    expect team.edit_job(job => job.skills[0].judge_ids.push(team.ann.id)) fails e
      and e.message == "An interviewer is listed twice for Coding."
    expect team.edit_job(job => { job.skills[2].id = job.skills[0].id }) fails e
      and e.message == "Two skills have the same id."
  })
}

// ## Through the page

test "a manager opens a job, and says who may judge each skill" with test_tabs {
  play(() => {
    _ = (member("ann"), member("bo"))
    tab = member("mia", :manager).open_tab("/")
    tab.click("Open a job")
    tab.type("Title", "Chef")
    tab.type("Openings", "0")
    tab.type("Skill 1", "Sauces")
    pick_judge(tab, 1, "ann")
    pick_judge(tab, 1, "bo")
    tab.click("Add a skill")
    tab.type("Skill 2", "sauces")
    pick_judge(tab, 2, "bo")
    tab.click("Open the job")
    expect tab.is_visible("Enter a number from 1 to 999.")
    tab.type("Openings", "2")
    tab.click("Open the job")
    expect tab.is_visible("That skill is already listed.")
    tab.type("Skill 2", "Pastry")
    tab.click("Open the job")

    expect tab.is_visible("2 openings · Managed by you")
    tab.click("Skills and interviewers")
    expect tab.texts(css(".job-skills strong, .job-skills .name"))
      == ["Sauces", "ann", "bo", "Pastry", "bo"]
  })
}

test "a manager edits a job, and is warned about renaming a skill" with test_tabs {
  play(() => {
    team = hiring_team()
    expect not team.ann.open_tab("/jobs/{team.job}").is_visible("Edit job")

    tab = team.mia.open_tab("/jobs/{team.job}")
    tab.click("Edit job")
    tab.click("Remove skill 2")
    tab.type("Skill 1", "CODING")
    tab.type("Skill 2", "Speaking")
    expect tab.texts(css(".alert"))
      == ["A renamed skill starts untested. Marks for “Writing” won't count toward it."]
    tab.click("Save")
    expect team.details().skills.map(skill => "{skill.name} {skill.judge_ids.size}")
      == ["CODING 3", "Speaking 2"]
  })
}

test "a job's form has from 1 to 12 skills" with test_tabs {
  play(() => {
    team = hiring_team()
    tab = team.mia.open_tab("/jobs/{team.job}/edit")
    for _ in 0..9 { tab.click("Add a skill") }
    expect tab.is_visible("12 of up to 12") and tab.is_disabled("Add a skill")
    for _ in 0..11 { tab.click("Remove skill 1") }
    expect tab.is_disabled("Remove skill 1") and not tab.is_disabled("Add a skill")
  })
}

test "a skill whose only interviewer's invitation is withdrawn shows that it has nobody"
    with test_tabs {
  play(() => {
    team = hiring_team()
    team.mia.send(Server.people.invite("ed", "ed@example.com", :interviewer))
    ed = copy (team.mia.send(Server.people.list()).first_where(it => it.is_invited) else never)
    team.edit_job(job => { job.skills[1].judge_ids = [ed.id] })
    team.mia.send(Server.people.withdraw(ed.id))

    tab = team.mia.open_tab("/jobs/{team.job}?tab=skills")
    expect tab.texts(css(".job-skills .badge"))
      == ["Nobody is qualified to judge this", "No third to break a tie"]
  })
}

test "an open tab marks someone as away under each of their skills, until they're back"
    with test_tabs {
  play(() => {
    team = hiring_team()
    (tab, bos) = (team.mia.open_tab("/jobs/{team.job}?tab=skills"), team.bo.open_tab("/account"))
    bos.click("I'm away")
    bos.click("Save")
    wait(5s)
    expect tab.texts(css(".job-skills :is(strong, .judge .name, .judge .badge)")).join(" ")
      == "Coding ann bo Away cy Design bo Away cy Writing ann di"
    expect bos.texts(css("header .badge")) == ["Away"]

    bos.click("I'm away")
    bos.click("Save")
    wait(5s)
    expect tab.count(css(".judge .badge")) == 0 and bos.count(css("header .badge")) == 0
  })
}

// ## Limits

const skill_field = "Most skills in one request"
const request_field = "Most open requests per colleague"

test "a new job's limits start at 3 and 5, and a blank one is no limit" with test_tabs {
  play(() => {
    tab = member("mia", :manager).open_tab("/jobs/new")
    expect tab.value(skill_field) == "3" and tab.value(request_field) == "5"
    tab.type("Title", "Chef")
    tab.type("Skill 1", "Sauces")
    tab.type(request_field, "")
    tab.reload()
    tab.click("Open the job")
    expect tab.texts(css(".limits"))
      == ["Up to 3 skills per request · No limit on open requests per colleague"]

    tab.click("Edit job")
    expect tab.value(skill_field) == "3" and tab.value(request_field) == ""
    tab.type(skill_field, "")
    tab.type(request_field, "1")
    tab.click("Save")
    expect tab.texts(css(".limits"))
      == ["No limit on skills per request · Up to 1 open request per colleague"]
  })
}

test "a job's limits go from 1 to 12 skills, and from 1 to 99 requests" with test_tabs {
  play(() => {
    team = hiring_team()
    tab = team.mia.open_tab("/jobs/{team.job}/edit")
    for (field, most) in [(skill_field, 12), (request_field, 99)] {
      for number in [0, most + 1] {
        tab.type(field, "{number}")
        tab.click("Save")
        expect tab.is_visible("Enter a number from 1 to {most}.")
      }

      tab.type(field, "{most}")
    }

    tab.click("Save")
    expect team.ann.open_tab("/jobs/{team.job}").texts(css(".limits"))
      == ["Up to 12 skills per request · Up to 99 open requests per colleague"]
  })
}
