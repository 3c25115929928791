// Starts this build on stores that three earlier releases saved, which are in fixtures/. Each has
// the people of `hiring_team`, on a job with its usual skills.
import test_tabs { css }
import server/scenarios
import ../share/job_details { Skill }
import ./account { signed_in }
import ./board
import ./follow_ups
import ./main { play_on }
import ./people { id_of }
import ./team { Member, Team }

with scenarios

// The scene is given the candidates' ids, oldest first.
fn play_on_store(folder: [(Str, [u8])], scene: fn(Team, [Text])) {
  paths = folder.map(((name, _)) => Text("data/{name}"))
  files: List<(Str, [u8])> = List.filled_by(folder.size, at => (paths[at][..], folder[at].1))
  play_on(files, () => {
    // Every scene's calls have the same idempotency keys, which a store remembers for a day.
    scenarios.wait(48h)
    mia = returning("mia")
    job = copy mia.send(Server.board.pipelines())[0].job.id
    team = Team {
      mia,
      ann: returning("ann"),
      bo: returning("bo"),
      cy: returning("cy"),
      di: returning("di"),
      job,
    }

    scene(team, mia.send(Server.board.cards(job)).map(it => it.id))
  })
}

fn returning(name: Str) -> Member {
  Member { id: id_of(signed_in("admin"), name), client: signed_in(name) }
}

// ## A store from when every qualified mark counted, and no decision had a record
// The job has two openings, and these candidates:
//
//     Kim   ann +Coding +Writing, bo +Design. She holds an offer.
//     Lee   ann +Coding +Writing, bo -Coding, cy +Design, cy -Coding. He was declined.
//     Pat   bo +Writing, di +Design, ann +Coding +Writing. Bo is asked for Coding and Design by
//           March 9, Cy for Coding, and Di for Writing.

const old_store = embed "../fixtures/old_store/"

test "a saved mark that was made after reading the others stops counting, and its decision stands" {
  play_on_store(old_store, (team, ids) => {
    lee = team.options(ids[1]).basis
    expect lee.tallies[0].label() == "Disputed 1–1" and lee.stage is :declined
  })
}

test "a saved request loses the skills where its mark wouldn't count" {
  play_on_store(old_store, (team, ids) => {
    plan = team.mia.send(Server.follow_ups.plan(ids[2])) else panic("Pat is interviewing")
    expect plan.awaited.map(it => "{it.name} {it.skills.join(" ")}") == ["bo Design", "cy Coding"]
    expect plan.awaited[0].due?.day == 9
    expect team.di.send(Server.board.cards(team.job))[2].lane is :filed
  })
}

test "a saved offer has no record and brings no warning, and can be accepted" with test_tabs {
  play_on_store(old_store, (team, ids) => {
    team.edit_job(job => job.skills.push(Skill { id: 4, name: "Golf" }))
    tab = team.mia.open_tab("/candidates/{ids[0]}")
    tab.click("They accepted")
    expect tab.count(css(".record, .alert")) == 0
    tab.click("Confirm")
    expect tab.texts(css(".history strong")) == ["Hired", "Offer made"]
    expect tab.count(css(".record, .alert")) == 0
  })
}

test "an offer that replaces a saved one has a record" {
  play_on_store(old_store, (team, ids) => {
    team.mia.send(team.deciding(ids[0], :interviewing))
    team.mia.send(team.deciding(ids[0], :offered))
    expect team.options(ids[0]).history.map(it => it.record is not none) == [true, false, false]
  })
}

test "a saved job has no limits" {
  play_on_store(old_store, (team, _) => {
    expect team.details().skill_limit is none and team.details().request_limit is none
  })
}

// ## A store from when going away left requests open
// Bo was asked for Kim's Coding and Design, and Di for her Writing. Then Bo went away.

const away_store = embed "../fixtures/away_store/"

test "someone who was saved as away is no longer awaited, and nobody is mailed" {
  play_on_store(away_store, (team, ids) => {
    expect team.plan(ids[0]).awaited.map(it => it.name) == ["di"]
    expect team.panel(ids[0]) == "cy Coding Design"
    expect scenarios.Checkpoint {}.outgoing_calls("MAIL").is_empty()
  })
}

// ## A store from when more names and links were taken
// Bo is named "a nn", and Cy U+202E "nna". Ed has been invited as "ann.". Kim's link is
// https://user:pw@x.example/cv.

const lax_store = embed "../fixtures/lax_store/"

test "a saved name stays through going away, coming back and being invited again" with test_tabs {
  play_on_store(lax_store, (team, _) => {
    for person in [team.ann, team.bo, team.cy] {
      tab = person.open_tab("/account")
      for is_away in [true, false] {
        tab.click("I'm away")
        tab.click("Save")
        expect person.preferences().is_away == is_away
      }
    }

    team.mia.send(Server.people.invite("ann.", "ed@example.com", :interviewer))
    expect team.mia.send(Server.people.list()).map(it => it.name)
      == ["Admin", "mia", "ann", "a nn", "\u{202e}nna", "di", "ann."]
  })
}

test "a saved link that has no button doesn't stop a decision, and can be replaced" with test_tabs {
  play_on_store(lax_store, (team, ids) => {
    team.mia.send(team.deciding(ids[0], :withdrawn))
    tab = team.mia.open_tab("/candidates/{ids[0]}")
    expect tab.texts(css("h1")) == ["Kim"] and not tab.is_visible("Résumé")
    tab.click("Edit profile")
    tab.type("Link to a résumé or portfolio", "https://x.example/cv")
    tab.click("Save")
    expect tab.attribute("Résumé", "href") == "https://x.example/cv"
  })
}
