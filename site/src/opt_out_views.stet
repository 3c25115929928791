// Where an interviewer says no to a candidate, and where the manager sees who has.
import widgets/dialog
import ../../src/candidates { ShownCandidate }
import ../../src/opt_outs { ShownOptOut }
import ../../src/records { OptOutKind }
import ./layout { Field }
import ./parts { NameTag }

pub view OptOutList(said_no: List<ShownOptOut>) {
  <div class="card stack">
    <h2>"Said no"</h2>
    <ul class="seats opt-outs">
      for it in said_no {
        <li>
          <div class="row">
            <strong><NameTag name={it.name}/></strong>
            <span class="badge">
              {if it.kind is :turned_down { "Turned down" } else { "Stood aside" }}
            </span>
          </div>
          if not it.reason.is_blank() { <p>{it.reason}</p> }
        </li>
      }
    </ul>
  </div>
}

pub view OptOutDialog(candidate: ShownCandidate, kind: OptOutKind, on.close) {
  live name = candidate.profile.name

  <dialog.Dialog aria-label="Say no" on.close={on.close()}>
    <form
      on.submit={
        match kind {
          :turned_down => await Server.opt_outs.turn_down(candidate.id, form)
          :stood_aside => await Server.opt_outs.stand_aside(candidate.id, form)
        }
        on.close()
      }
    >
      if kind is :turned_down {
        <h2>"Turn down this request?"</h2>
        <p>"You won't be suggested for {@name} again, though you may still file a scorecard."</p>
      } else {
        <h2>"Stand aside from {@name}?"</h2>
        <p>
          "This is for a candidate whom you know. You'll never be asked to interview them, file for them or see their marks, and this job can't be handed to you. "
          <strong>"Nobody can undo it."</strong>
        </p>
      }
      <Field label="Reason (optional)" name="reason" autocomplete="off"/>
      <small class="muted">"Only you and this job's manager will see it."</small>
      <footer>
        if kind is :turned_down {
          <button class="primary">"Turn it down"</button>
        } else {
          <button class="danger">"Stand aside for good"</button>
        }
        <button type="button" on.click={on.close()}>"Cancel"</button>
      </footer>
    </form>
  </dialog.Dialog>
}
