// The candidates, from all of a user's jobs, who are waiting for that user to do something.
import avatar { Avatar }
import time
import ../../share/lane { Lane }
import ../../src/board { Card, Pipeline }
import ./parts { DueDate }

data ToDo { card: Card, job_title: Text, verb: Text }

table verb_for(column: Lane) -> Str? {
  :asked       => "Interview"
  :ready       => "Decide"
  :needs_panel => "Ask a panel"
  else         => none
}

// Whatever has a date comes first, soonest first, and then the decisions.
fn to_dos(pipelines: [Pipeline]) -> List<ToDo> {
  found = pipelines.flat_map(it => it.cards.filter_map(card => {
    ToDo { card, job_title: it.job.details.title, verb: try verb_for(card.lane) }
  }))

  found.sorted_by(
    it => (
      it.card.due is none,
      it.card.due else time.date(Moment.epoch()),
      it.card.lane is :needs_panel,
    )
  )
}

pub view ToDoList(pipelines: List<Pipeline>) {
  live items = to_dos(pipelines)

  if @items.is_empty() { <p class="empty">"You're all caught up."</p> }
  <ul class="list to-dos">
    for item in @items key item.card.id {
      <li>
        <Avatar name={item.card.name} aria-hidden="true"/>
        <div><strong>{item.card.name}</strong><small>{item.job_title}</small></div>
        <DueDate due={item.card.due}/>
        <a
          class="button"
          href="/candidates/{item.card.id}"
          aria-label="{item.verb}: {item.card.name}"
        >
          {item.verb}
        </a>
      </li>
    }
  </ul>
}
