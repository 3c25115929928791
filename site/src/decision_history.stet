// A candidate's decisions, and what each offer or decline rested on.
import widgets/relative_time { RelativeTime }
import ../../src/decisions { PastDecision, PastSkill }
import ./badges { StandingBadge, VerdictText }

pub view History(history: List<PastDecision>) {
  <ol class="history">
    for at, past in history key at {
      <li>
        <strong>
          {if past.stage is :interviewing { "Interviews reopened" } else { past.stage.label }}
        </strong>
        <small class="muted">"{past.by}, " <RelativeTime at={past.at} is_past={true}/></small>
        if not past.reason.is_blank() { <p class="prose">{past.reason}</p> }
        if past.record is some(skills) {
          <div class="record">
            <small class="muted">"The skills and marks at that moment"</small>
            for place, skill in skills key place { <RecordedSkill skill={skill}/> }
          </div>
        }
      </li>
    }
  </ol>
}

view RecordedSkill(skill: PastSkill) {
  <div>
    <div class="skill-heading">
      <h3>{skill.tally.skill}</h3>
      <StandingBadge standing={skill.tally.standing()}>{skill.tally.label()}</StandingBadge>
    </div>
    for at, mark in skill.marks key at {
      <div class="recorded-mark" class.advisory={not mark.is_counted}>
        <span>{mark.author}</span>
        <VerdictText verdict={mark.verdict}>{mark.verdict.label}</VerdictText>
        <span class="muted">
          {if mark.is_counted { "Counted" } else { "Not counted" }}
        </span>
      </div>
    }
  </div>
}
