// Starts this build on a store that an earlier one saved, when every qualified mark counted and no
// decision had a record. It has the team in team.tests, with two openings and these candidates:
//
//     Kim   ann +Coding +Writing, bo +Design. She holds an offer.
//     Lee   ann +Coding +Writing, bo -Coding, cy +Design, cy -Coding. He was declined.
//     Pat   bo +Writing, di +Design, ann +Coding +Writing. Bo is asked for Coding and Design by
//           March 9, Cy for Coding, and Di for Writing.
import test_tabs { css }
import server/scenarios
import ../share/job_details { Skill }
import ./account { signed_in }
import ./board
import ./follow_ups
import ./main { play_on }
import ./people { id_of }
import ./team { Member, Team }

with scenarios

const first_log: [u8] = embed "../fixtures/old_store/state.0"
const second_log: [u8] = embed "../fixtures/old_store/state.1"
const repeats: [u8] = embed "../fixtures/old_store/state.repeats"

// The scene is given the candidates' ids, in the order above.
fn play_on_old_store(scene: fn(Team, [Text])) {
  play_on_store([first_log, second_log, repeats], scene)
}

fn play_on_store(saved: [[u8]; 3], scene: fn(Team, [Text])) {
  files: [(Str, [u8])] = [
    ("data/state.0", saved[0]),
    ("data/state.1", saved[1]),
    ("data/state.repeats", saved[2]),
  ]
  play_on(files, () => {
    // Every scene's calls have the same idempotency keys, which a store remembers for a day.
    scenarios.wait(48h)
    mia = returning("mia")
    job = copy mia.send(Server.board.pipelines())[0].job.id
    team = Team {
      mia,
      ann: returning("ann"),
      bo: returning("bo"),
      cy: returning("cy"),
      di: returning("di"),
      job,
    }

    scene(team, mia.send(Server.board.cards(job)).map(it => it.id))
  })
}

fn returning(name: Str) -> Member {
  Member { id: id_of(signed_in("admin"), name), client: signed_in(name) }
}

test "a saved mark that was made after reading the others stops counting, and its decision stands" {
  play_on_old_store((team, ids) => {
    lee = team.options(ids[1]).basis
    expect lee.tallies[0].label() == "Disputed 1–1" and lee.stage is :declined
  })
}

test "a saved request loses the skills where its mark wouldn't count" {
  play_on_old_store((team, ids) => {
    plan = team.mia.send(Server.follow_ups.plan(ids[2])) else panic("Pat is interviewing")
    expect plan.awaited.map(it => "{it.name} {it.skills.join(" ")}") == ["bo Design", "cy Coding"]
    expect plan.awaited[0].due?.day == 9
    expect team.di.send(Server.board.cards(team.job))[2].lane is :filed
  })
}

test "a saved offer has no record and brings no warning, and can be accepted" with test_tabs {
  play_on_old_store((team, ids) => {
    team.edit_job(job => job.skills.push(Skill { id: 4, name: "Golf" }))
    tab = team.mia.open_tab("/candidates/{ids[0]}")
    tab.click("They accepted")
    expect tab.count(css(".record, .alert")) == 0
    tab.click("Confirm")
    expect tab.texts(css(".history strong")) == ["Hired", "Offer made"]
    expect tab.count(css(".record, .alert")) == 0
  })
}

test "an offer that replaces a saved one has a record" {
  play_on_old_store((team, ids) => {
    team.mia.send(team.deciding(ids[0], :interviewing))
    team.mia.send(team.deciding(ids[0], :offered))
    expect team.options(ids[0]).history.map(it => it.record is not none) == [true, false, false]
  })
}

test "a saved job has no limits" {
  play_on_old_store((team, _) => {
    expect team.details().skill_limit is none and team.details().request_limit is none
  })
}

// ## A store from when going away left requests open
// It has the same team, and Kim. Bo was asked for her Coding and Design, and Di for her Writing.
// Then Bo went away.

const away_first_log: [u8] = embed "../fixtures/away_store/state.0"
const away_second_log: [u8] = embed "../fixtures/away_store/state.1"
const away_repeats: [u8] = embed "../fixtures/away_store/state.repeats"

test "someone who was saved as away is no longer awaited, and nobody is mailed" {
  play_on_store([away_first_log, away_second_log, away_repeats], (team, ids) => {
    expect team.plan(ids[0]).awaited.map(it => it.name) == ["di"]
    expect team.panel(ids[0]) == "cy Coding Design"
    expect scenarios.Checkpoint {}.outgoing_calls("MAIL").is_empty()
  })
}

// ## A store from when more names and links were taken
// It has the same team, but Bo is named "a nn", and Cy U+202E "nna". Ed has been invited as "ann.".
// Kim's link is https://user:pw@x.example/cv.

const lax_first_log: [u8] = embed "../fixtures/lax_store/state.0"
const lax_second_log: [u8] = embed "../fixtures/lax_store/state.1"
const lax_repeats: [u8] = embed "../fixtures/lax_store/state.repeats"

test "a saved name stays through going away, coming back and being invited again" with test_tabs {
  play_on_store([lax_first_log, lax_second_log, lax_repeats], (team, _) => {
    for person in [team.ann, team.bo, team.cy] {
      tab = person.open_tab("/account")
      for is_away in [true, false] {
        tab.click("I'm away")
        tab.click("Save")
        expect person.preferences().is_away == is_away
      }
    }

    team.mia.send(Server.people.invite("ann.", "ed@example.com", :interviewer))
    expect team.mia.send(Server.people.list()).map(it => it.name)
      == ["Admin", "mia", "ann", "a nn", "\u{202e}nna", "di", "ann."]
  })
}

test "a saved link that has no button doesn't stop a decision, and can be replaced" with test_tabs {
  play_on_store([lax_first_log, lax_second_log, lax_repeats], (team, ids) => {
    team.mia.send(team.deciding(ids[0], :withdrawn))
    tab = team.mia.open_tab("/candidates/{ids[0]}")
    expect tab.texts(css("h1")) == ["Kim"] and not tab.is_visible("Résumé")
    tab.click("Edit profile")
    tab.type("Link to a résumé or portfolio", "https://x.example/cv")
    tab.click("Save")
    expect tab.attribute("Résumé", "href") == "https://x.example/cv"
  })
}
