// A job's required skills, and who may judge each.
import ../../src/jobs { ShownJob }
import ./parts { NameTag }

pub view JobSkills(job: ShownJob) {
  <ul class="list job-skills">
    for at, skill in job.details.skills key at {
      <li>
        <div><strong>{skill.name}</strong><small>{skill.bar}</small></div>
        <div class="row">
          for judge in job.judges if skill.judge_ids.has(judge.id) { <NameTag name={judge.name}/> }
          match skill.judge_ids.size {
            0 => <span class="badge danger">"Nobody is qualified to judge this"</span>
            2 => <span class="badge">"No third to break a tie"</span>
            else => {}
          }
        </div>
      </li>
    }
  </ul>
}
