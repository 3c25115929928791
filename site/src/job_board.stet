// A job's candidates, in a column for whatever has to happen next.
import icons { Icon }
import locale
import ../../share/lane { Lane }
import ../../share/tally { Standing, Tally, skills_with }
import ../../src/board { Card }
import ./badges { StageBadge }
import ./parts { DueDate }

pub view JobBoard(cards: List<Card>, lanes: List<Lane>) {
  <div class="board">
    for column in lanes key column {
      here = cards.filter(card => card.lane == column)
      <div class="lane lane-{column.name}">
        <h2>{column.label} <span class="count">"{here.size}"</span></h2>
        if here.is_empty() { <p class="muted">{column.when_empty}</p> }
        for card in here { <CandidateCard card={card}/> }
      </div>
    }
  </div>
}

view CandidateCard(card: Card) {
  <article class="card tile">
    <div>
      <h3><a href="/candidates/{card.id}">{card.name}</a></h3>
      <small class="muted">{card.headline}</small>
    </div>
    if card.tallies is some(tallies) {
      <Coverage tallies={tallies}/>
    } else {
      <small class="verdict muted"><Icon name={icons.lock}/>"Marks are sealed"</small>
    }
    <Names label="Waiting for" names={card.awaited}/>
    <Names label="Suggested" names={card.suggested}/>
    <Names label="Held up by the limits" names={card.held_up} is_warning={true}/>
    <Names label="Nobody to judge" names={card.unstaffed} is_warning={true}/>
    <DueDate due={card.due}/>
    if card.has_stood_aside { <span class="badge">"You stood aside"</span> }
    if card.lane is :offer {
      <StageBadge current={card.stage} is_interviewing={false}/>
    }
  </article>
}

// A bar with a piece for each skill, and then the names of those that haven't been passed.
view Coverage(tallies: List<Tally>) {
  <div class="coverage">
    for it in tallies {
      words: Text = "{it.skill}: {it.label()}"
      <span
        class="piece-{it.standing().name}"
        role="img"
        aria-label={words}
        data-tip={words}
      ></span>
    }
  </div>
  <small class="muted passed-count">
    "{skills_with(tallies, :passed).size} of {tallies.size} skills passed"
  </small>
  for standing in [Standing.disputed, Standing.untested, Standing.failed] key standing {
    skills = skills_with(tallies, standing)
    if not skills.is_empty() {
      <p class="gap">
        <strong class.warning={standing is :disputed} class.danger={standing is :failed}>
          "{standing.label}:"
        </strong>
        if skills.size == tallies.size { " Every skill" } else { " {skills.join(", ")}" }
      </p>
    }
  }
}

view Names(label: Str, names: List<Text>, is_warning: Bool = false) {
  if not names.is_empty() {
    <p class="names">
      <span class={if is_warning { "warning" } else { "muted" }}>
        "{label}: "
      </span>
      {locale.list(names)}
    </p>
  }
}
