// Where a manager sees who has been asked to interview a candidate, and asks the suggested panel.
import icons { Icon }
import locale
import ../../src/follow_ups { Awaited, ShownSeat, Plan }
import ../../src/requests { Seat }
import ./ask_dialog { AskDialog }
import ./layout { Field }
import ./parts { DueDate, NameTag }

pub view PanelCard(candidate_id: Text, plan: Plan) {
  var is_asking = false

  <div class="card stack panel">
    if not plan.suggested.is_empty() {
      <SuggestedPanel candidate_id={candidate_id} suggested={plan.suggested}/>
    } else if plan.awaited.is_empty() {
      <h2>"Follow-up"</h2>
      if plan.unstaffed.is_empty() and plan.held_up.is_empty() {
        <p class="muted">"Nothing is untested or disputed."</p>
      }
    }
    if not plan.awaited.is_empty() {
      <h2>"Waiting for"</h2>
      <ul class="seats awaited">
        for awaited in plan.awaited {
          <AwaitedRow candidate_id={candidate_id} awaited={awaited}/>
        }
      </ul>
    }
    if not plan.held_up.is_empty() {
      <p class="alert warning">
        "Held up by the limits: {locale.list(plan.held_up)}. Nobody who could be asked has room. Cancel a request, or edit the job to raise a limit or qualify another colleague."
      </p>
    }
    if not plan.unstaffed.is_empty() {
      <p class="alert warning">
        "Nobody is available to judge {locale.list(plan.unstaffed)}. Edit the job to qualify another colleague."
      </p>
    }
    if not plan.askable.is_empty() {
      <button on.click={@is_asking = true}>"Choose an interviewer"</button>
    }
  </div>
  if @is_asking {
    <AskDialog candidate_id={candidate_id} askable={plan.askable} on.close={@is_asking = false}/>
  }
}

view SuggestedPanel(candidate_id: Text, suggested: List<ShownSeat>) {
  <h2>"Suggested panel"</h2>
  <ul class="seats suggested">
    for person in suggested {
      <li>
        <strong><NameTag name={person.name}/></strong>
        <p>{locale.list(person.skills)}</p>
        <small class="muted">{circumstances(person)}</small>
      </li>
    }
  </ul>
  <form
    on.submit={
      await Server.requests.ask(candidate_id, seats(suggested), form)
      form.reset()
    }
  >
    <Field label="Scorecards due (optional)" name="due" type="date"/>
    <button class="primary">"Ask this panel"</button>
  </form>
}

view AwaitedRow(candidate_id: Text, awaited: Awaited) {
  <li>
    <div class="row">
      <strong><NameTag name={awaited.name}/></strong>
      <DueDate due={awaited.due}/>
      <button
        class="ghost icon small end"
        aria-label="Cancel the request to {awaited.name}"
        on.click={await Server.requests.cancel(candidate_id, awaited.person_id)}
      >
        <Icon name={icons.x}/>
      </button>
    </div>
    <p>{locale.list(awaited.skills)}</p>
  </li>
}

pub fn seats(people: [ShownSeat]) -> List<Seat> {
  people.map(person => Seat {
    person_id: person.person_id,
    skills: person.skills,
    is_suggested: true,
  })
}

pub fn circumstances(person: ShownSeat) -> Text {
  sight = if person.has_seen_marks { "Can see the other marks" } else { "Hasn't seen the marks" }
  "{sight} · {person.workload.with_noun("interview", "interviews")} to do"
}
