// An admin's list of who manages each job.
import calls
import widgets/dialog
import ../../src/handover { Assignment }
import ../../src/people { Person }

pub view HandoverList(everyone: List<Person>) {
  live assignments = Server.handover.assignments()

  if @assignments is some(assignments) and not assignments.is_empty() {
    <section>
      <h2>"Who manages each job"</h2>
      <ul class="list assignments">
        for assignment in assignments {
          <AssignmentRow assignment={assignment} everyone={everyone}/>
        }
      </ul>
    </section>
  }
}

view AssignmentRow(assignment: Assignment, everyone: List<Person>) {
  live decision = calls.deciding_on(assignment)
  live manager = everyone.first_where(it => it.id == assignment.manager_id and can_manage(it))
  var is_choosing = false

  <li>
    <div>{assignment.title}<small>{@manager?.name else ""}</small></div>
    if @manager is none { <span class="badge warning">"Needs a manager"</span> }
    <button aria-label="Hand over {assignment.title}" on.click={@is_choosing = true}>
      "Hand over"
    </button>
    if @is_choosing {
      <dialog.Dialog aria-label="Handover" on.close={@is_choosing = false}>
        <form
          on.submit={
            await Server.handover.give(@decision.seen, form)
            @is_choosing = false
          }
        >
          <h2>"Hand over {assignment.title}"</h2>
          <label>
            "New manager"
            <select name="to" required>
              for it in everyone if can_manage(it) and it.id != assignment.manager_id {
                <option value={it.id}>{it.name}</option>
              }
            </select>
          </label>
          <small class="muted">
            "They'll see every mark, so they can never interview for this job."
          </small>
          <footer>
            <button class="primary">"Hand it over"</button>
            <button type="button" on.click={@is_choosing = false}>"Cancel"</button>
          </footer>
        </form>
      </dialog.Dialog>
    }
  </li>
}

fn can_manage(person: Person) -> Bool { person.role is not :interviewer and not person.is_disabled }
