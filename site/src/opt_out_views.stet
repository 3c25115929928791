// Where an interviewer says no to a candidate, and where the manager sees who has.
import widgets/dialog
import ../../src/opt_outs { ShownOptOut }
import ./layout { Field }
import ./parts { NameTag }

pub view OptOutList(said_no: List<ShownOptOut>) {
  <div class="card stack">
    <h2>"Said no"</h2>
    <ul class="seats opt-outs">
      for it in said_no {
        <li>
          <div class="row">
            <strong><NameTag name={it.name}/></strong>
            <span class="badge">"Turned down"</span>
          </div>
          if not it.reason.is_blank() { <p>{it.reason}</p> }
        </li>
      }
    </ul>
  </div>
}

pub view OptOutDialog(candidate_id: Text, on.close) {
  <dialog.Dialog aria-label="Say no" on.close={on.close()}>
    <form
      on.submit={
        await Server.opt_outs.turn_down(candidate_id, form)
        on.close()
      }
    >
      <h2>"Turn down this request?"</h2>
      <p>"You won't be suggested for this candidate again, though you may still file a scorecard."</p>
      <Field label="Reason (optional)" name="reason" autocomplete="off"/>
      <small class="muted">"Only you and this job's manager will see it."</small>
      <footer>
        <button class="primary">"Turn it down"</button>
        <button type="button" on.click={on.close()}>"Cancel"</button>
      </footer>
    </form>
  </dialog.Dialog>
}
