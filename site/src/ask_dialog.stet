// Asks one interviewer of the manager's own choosing.
import widgets/dialog
import ../../share/job_details { SkillName }
import ../../src/follow_ups { ShownSeat }
import ../../src/requests { Seat }
import ./layout { Field }
import ./panel_card { circumstances }

pub view AskDialog(candidate_id: Text, askable: List<ShownSeat>, on.close) {
  var person_id: Text = askable.first()?.person_id else ""
  var left_out: List<SkillName> = []
  live person = askable.first_where(it => it.person_id == @person_id)
  live skills = @person?.skills.filter(name => not @left_out.has(name)) else []

  <dialog.Dialog aria-label="Ask for an interview" on.close={on.close()}>
    <form
      on.submit={
        await Server.requests.ask(
          candidate_id,
          [Seat { person_id: @person_id, skills: @skills }],
          form,
        )
        on.close()
      }
    >
      <h2>"Ask for an interview"</h2>
      <label>
        "Interviewer"
        <select value={edit @person_id}>
          if @person is none { <option value={@person_id}>"Choose someone else"</option> }
          for other in askable { <option value={other.person_id}>{other.name}</option> }
        </select>
      </label>
      if @person is some(person) {
        <small class="muted">{circumstances(person)}</small>
        <fieldset>
          <legend>"Skills to test"</legend>
          for name in person.skills {
            <label>
              <input
                type="checkbox"
                checked={@skills.has(name)}
                on.change={
                  if checked { @left_out.retain(it => it != name) } else { @left_out.push(name) }
                }
              />
              {name}
            </label>
          }
        </fieldset>
      } else {
        <p class="alert warning">"The person you chose can no longer be asked."</p>
      }
      <Field label="Scorecard due (optional)" name="due" type="date"/>
      <footer>
        <button class="primary" disabled={@person is none}>"Ask"</button>
        <button type="button" on.click={on.close()}>"Cancel"</button>
      </footer>
    </form>
  </dialog.Dialog>
}
