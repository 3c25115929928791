// What an interviewer sees in place of the marks until they've filed.
import icons { Icon }
import ../../src/candidates { ShownCandidate }

pub view Sealed(candidate: ShownCandidate) {
  <div class="sealed">
    <Icon name={icons.lock}/>
    <h2>"Marks are sealed"</h2>
    <p class="muted">
      "Colleagues' marks are shown only to those who have filed their own, so that nobody's judgment is swayed."
    </p>
  </div>
  <h2>"What the job requires"</h2>
  <ul class="list">
    for at, skill in candidate.job.details.skills key at {
      <li><div>{skill.name}<small>{skill.bar}</small></div></li>
    }
  </ul>
}
