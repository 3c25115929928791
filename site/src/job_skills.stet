// A job's required skills, who may judge each, and how often they pass people.
import ../../src/jobs { Judge, ShownJob }
import ../../src/pass_rates { PassRate }
import ./parts { NameTag }

pub view JobSkills(job: ShownJob) {
  // The screen doesn't await these, or its other tabs would wait for them too.
  live all_rates = Server.pass_rates.of(job.id)

  if not job.is_mine {
    <p class="muted">
      "These figures cover only the candidates for whom you've filed a scorecard."
    </p>
  }
  <ul class="list job-skills">
    for at, skill in job.details.skills key at {
      rates = @all_rates?.first_where(it => it.skill == skill.name)
      <li>
        <div>
          <strong>{skill.name}</strong>
          <small>{skill.bar}</small>
          <Figure label="Team: passed" rate={rates?.team}/>
        </div>
        <div class="row">
          judges = job.judges.filter(judge => skill.judge_ids.has(judge.id))
          for judge in judges {
            <JudgeTag
              judge={judge}
              rate={rates?.judges.first_where(it => it.person_id == judge.id)?.rate}
            />
          }
          match judges.size {
            0 => <span class="badge danger">"Nobody is qualified to judge this"</span>
            2 => <span class="badge">"No third to break a tie"</span>
            else => {}
          }
        </div>
      </li>
    }
  </ul>
}

view JudgeTag(judge: Judge, rate: PassRate?) {
  <span class="judge">
    <NameTag name={judge.name}/>
    <Figure label="Passed" rate={rate}/>
    if judge.is_away { <span class="badge warning">"Away"</span> }
  </span>
}

view Figure(label: Str, rate: PassRate?) {
  PassRate { passes, failures } = rate else return

  if passes + failures > 0 {
    <span class="pass-rate muted">"{label} {passes} of {passes + failures}"</span>
  }
}
