// A job's required skills, and who may judge each.
import ../../src/jobs { ShownJob }
import ./parts { NameTag }

pub view JobSkills(job: ShownJob) {
  <ul class="list job-skills">
    for at, skill in job.details.skills key at {
      <li>
        <div><strong>{skill.name}</strong><small>{skill.bar}</small></div>
        <div class="row">
          judges = job.judges.filter(judge => skill.judge_ids.has(judge.id))
          for judge in judges {
            <NameTag name={judge.name}/>
            if judge.is_away { <span class="badge warning">"Away"</span> }
          }
          match judges.size {
            0 => <span class="badge danger">"Nobody is qualified to judge this"</span>
            2 => <span class="badge">"No third to break a tie"</span>
            else => {}
          }
        </div>
      </li>
    }
  </ul>
}
