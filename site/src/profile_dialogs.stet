// The dialogs that add a candidate and edit one, which share their fields.
import editing { Draft }
import router
import widgets/dialog
import ../../share/profile { Profile }
import ../../src/candidates { ShownCandidate }
import ./layout { Field }

pub view AddCandidateDialog(job_id: Text, on.close) {
  var draft = Draft<Profile>.blank()

  <dialog.Dialog aria-label="New candidate" on.close={on.close()}>
    <form
      edits={edit @draft}
      key={job_id}
      on.submit={
        id = await Server.candidates.add(job_id, form)
        router.push("/candidates/{id}")
      }
    >
      <h2>"New candidate"</h2>
      <ProfileFields draft={edit @draft}/>
      <footer>
        <button class="primary">"Add"</button>
        <button type="button" on.click={on.close()}>"Cancel"</button>
      </footer>
    </form>
  </dialog.Dialog>
}

pub view EditProfileDialog(candidate: ShownCandidate, on.close) {
  var draft = Draft.of(candidate.profile)

  <dialog.Dialog aria-label="Profile" on.close={on.close()}>
    <form
      edits={edit @draft}
      key={candidate.id}
      on.submit={
        await Server.candidates.update(candidate.id, form)
        on.close()
      }
    >
      <h2>"Profile"</h2>
      <ProfileFields draft={edit @draft}/>
      <footer>
        <button class="primary">"Save"</button>
        <button type="button" on.click={on.close()}>"Cancel"</button>
      </footer>
    </form>
  </dialog.Dialog>
}

view ProfileFields(edit draft: Draft<Profile>) {
  <Field label="Name" value={edit @draft.name} required autofocus autocomplete="off"/>
  <Field label="Current role" value={edit @draft.headline}/>
  <Field label="Link to a résumé or portfolio" type="url" value={edit @draft.link}/>
  <label>
    "Background for interviewers"
    <textarea value={edit @draft.background}></textarea>
    <small>"They read this before they file, so leave other people's opinions out of it."</small>
  </label>
}
