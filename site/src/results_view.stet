// A candidate's marks, by skill and then by scorecard.
import widgets/relative_time { RelativeTime }
import ../../src/results { Results, ShownMark, ShownScorecard, SkillResult }
import ./badges { StandingBadge, VerdictText }
import ./parts { NameTag }

pub view ResultsView(found: Results) {
  live judged = found.skills.count(skill => skill.tally.standing() is not :untested)

  <div class="row">
    <h2>"Skills"</h2>
    <span class="muted end">"{@judged} of {found.skills.size} judged"</span>
  </div>
  <ul class="skill-results">
    for skill in found.skills key skill.tally.skill { <SkillRow skill={skill}/> }
  </ul>
  <h2>"Scorecards"</h2>
  if found.scorecards.is_empty() { <p class="muted">"Nobody has filed one yet."</p> }
  for at, card in found.scorecards key at { <ScorecardSummary card={card}/> }
}

view SkillRow(skill: SkillResult) {
  <li>
    <div class="skill-heading">
      <div><h3>{skill.tally.skill}</h3><small class="muted">{skill.bar}</small></div>
      <StandingBadge standing={skill.tally.standing()}>{skill.tally.label()}</StandingBadge>
    </div>
    for at, shown in skill.marks key at { <MarkRow shown={shown}/> }
  </li>
}

view MarkRow(shown: ShownMark) {
  <div class="mark" class.advisory={shown.weight is not :counted}>
    <NameTag name={shown.author}/>
    <VerdictText verdict={shown.mark.verdict}>{shown.mark.verdict.label}</VerdictText>
    <div>
      <p class="prose">{shown.mark.evidence}</p>
      if shown.weight is :unqualified {
        <small class="muted">"Advisory: not qualified for this skill, so it isn't counted."</small>
      } else if shown.weight is :echo {
        <small class="muted">
          "Advisory: added when they could see a qualified colleague's mark for this skill, so it isn't counted."
        </small>
      } else if not shown.was_blind {
        <small class="muted">"Added later, when they could see the other marks."</small>
      }
    </div>
  </div>
}

view ScorecardSummary(card: ShownScorecard) {
  <article class="scorecard">
    <div class="row">
      <strong><NameTag name={card.author}/></strong>
      <RelativeTime class="muted" at={card.filed_at} is_past={true}/>
    </div>
    if not card.summary.is_blank() { <p class="prose">{card.summary}</p> }
    <p class="row">
      for mark in card.marks key mark.skill {
        <VerdictText verdict={mark.verdict}>
          <span class="sr-only">"{mark.verdict.label}: "</span>{mark.skill}
        </VerdictText>
      }
    </p>
  </article>
}
