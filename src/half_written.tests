// What becomes of a scorecard that hasn't been filed. Scenes start from `begin`, with this job:
//
//     Coding    ann, bo
//     Design    bo
//     Writing   ann
import test_tabs { BrowserTab, css }
import server/scenarios { wait }
import ../share/job_details { JobDetails, Skill }
import ./main { play }
import ./results
import ./team { Team, hiring_team }

with scenarios, test_tabs

// `tab` is Ann's, and `address` is that of Kim's scorecard.
data Desk { team: Team, kim: Text, address: Text, tab: BrowserTab }

fn begin() -> Desk {
  team = hiring_team()
  team.edit_job(job => {
    job.skills[0].judge_ids = [team.ann.id, team.bo.id]
    job.skills[1].judge_ids = [team.bo.id]
    job.skills[2].judge_ids = [team.ann.id]
  })

  kim = team.add_candidate("Kim")
  address = "/candidates/{kim}/scorecard"
  tab = team.ann.open_tab(address)
  tab.click("Coding: Fail")
  tab.paste("Evidence for Coding", "Missed the bug.")
  tab.click("Writing: Pass")
  tab.paste("Evidence for Writing", "Clear memo.")
  tab.paste("Overall impression", "Keen.")
  Desk { team, kim, address, tab }
}

// Has Mia add skills for Ann until there are 12.
fn Desk.fill_job(self) {
  @team.edit_job(job => {
    for id in 4..=12 {
      job.skills.push(Skill { id, name: "Skill {id}", judge_ids: [@team.ann.id] })
    }
  })

  wait(15s)
}

// The skills that the page says can no longer be marked.
fn Desk.lost_skills(self) -> List<Text> { @tab.texts(css(".skill-heading:has(.danger) h2")) }

// Does what the page says, and returns the marks that Mia then sees.
fn Desk.file_the_rest(self) -> List<Text> {
  for name in @lost_skills() { @tab.click("{name}: Not tested") }
  @tab.click("File scorecard")
  @tab.click("File them")
  found = @team.mia.send(Server.results.of(@kim)) else panic("Mia is the manager")
  found.scorecards
    .flat_map(card => card.marks)
    .map(mark => "{mark.skill}: {mark.verdict.label} ({mark.evidence})")
}

test "the rest of a scorecard is filed after 11 of its 12 skills are renamed" {
  play(() => {
    desk = begin()
    desk.fill_job()
    for id in 4..=12 { desk.tab.click("Skill {id}: Pass") }
    desk.tab.click("Design: Pass")
    desk.team.edit_job(job => {
      for edit skill in job.skills {
        if skill.name != "Writing" { skill.name = "New {skill.name}" }
      }
    })

    wait(15s)
    expect desk.lost_skills().size == 11
    expect desk.file_the_rest() == ["Writing: Pass (Clear memo.)"]
  })
}
