// The dialogs in which the software team lists an update, and changes one.
import editing { Draft }
import widgets/dialog
import ../../share/fleet { UpdateDetails }
import ../../src/updates
import ./layout { Field, FormButtons }

// `on.add` is given the new update's id.
pub view NewUpdateDialog(models: [Text], on.add: Text, on.close) {
  var draft = Draft<UpdateDetails>.blank()

  <dialog.Dialog aria-label="List an update" on.close={on.close()}>
    <h2>"List an update"</h2>
    <form
      edits={edit @draft}
      key={1}
      on.submit={
        id = await Server.updates.add(form)
        await on.add(id)
      }
    >
      <UpdateFields update={edit @draft} models={models}/>
      <FormButtons accept="Add" on.cancel={on.close()}/>
    </form>
  </dialog.Dialog>
}

pub view UpdateDialog(id: Text, details: UpdateDetails, models: [Text], on.close) {
  var draft = Draft.of(details)

  // A model that has left the fleet is still offered, so that it can be unticked.
  live offered = models + details.models.filter(model => not models.has(model))

  <dialog.Dialog aria-label="Edit update" on.close={on.close()}>
    <h2>"Edit {details.name}"</h2>
    <form
      edits={edit @draft}
      key={id}
      on.submit={
        await Server.updates.change(id, form)
        await on.close()
      }
    >
      <p class="muted">
        "Trucks that are ticked off stay ticked off. For a new version, list a new update."
      </p>
      <UpdateFields update={edit @draft} models={@offered}/>
      <FormButtons accept="Save" on.cancel={on.close()}/>
    </form>
  </dialog.Dialog>
}

view UpdateFields(edit update: Draft<UpdateDetails>, models: [Text]) {
  <Field
    label="Name"
    placeholder="Brake controller 4.2"
    value={edit @update.name}
    required
    autofocus
  />
  <div class="pair">
    <Field label="Minutes to install" inputmode="numeric" value={edit @update.minutes} required/>
    <Field label="Deadline" type="date" value={edit @update.deadline} required/>
  </div>
  if not models.is_empty() {
    <fieldset name="models">
      <legend>"Only for these models"</legend>
      <div class="row choices">
        for model in models key model {
          <label><input type="checkbox" value={model} checked={edit @update.models}/>{model}</label>
        }
      </div>
      <small class="muted">"With none ticked, it's for the whole fleet."</small>
    </fieldset>
  }
  <div>
    <label>"Notes for the installer" <textarea value={edit @update.notes}></textarea></label>
  </div>
}
