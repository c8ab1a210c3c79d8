// The dialogs in which a planner adds a truck, and corrects one.
import editing { Draft }
import text_search
import widgets/combobox
import widgets/dialog
import widgets/toasts
import ../../share/fleet { TruckDetails }
import ../../src/trucks
import ./layout { Field, FormButtons }

pub view NewTruckDialog(models: [Text], on.close) {
  var draft = Draft<TruckDetails>.blank()

  <dialog.Dialog aria-label="Add a truck" on.close={on.close()}>
    <h2>"Add a truck"</h2>
    <form
      edits={edit @draft}
      key={1}
      on.submit={
        _ = await Server.trucks.add(form)
        toasts.show("The truck was added.", kind: :success)
        await on.close()
      }
    >
      <TruckFields truck={edit @draft} models={models}/>
      <FormButtons accept="Add" on.cancel={on.close()}/>
    </form>
  </dialog.Dialog>
}

pub view TruckDialog(id: Text, details: TruckDetails, models: [Text], on.close) {
  var draft = Draft.of(details)

  <dialog.Dialog aria-label="Edit truck" on.close={on.close()}>
    <h2>"Edit {details.number}"</h2>
    <form
      edits={edit @draft}
      key={id}
      on.submit={
        await Server.trucks.change(id, form)
        await on.close()
      }
    >
      <TruckFields truck={edit @draft} models={models}/>
      <FormButtons accept="Save" on.cancel={on.close()}/>
    </form>
  </dialog.Dialog>
}

view TruckFields(edit truck: Draft<TruckDetails>, models: [Text]) {
  <Field label="Fleet number" placeholder="HT-101" value={edit @truck.number} required autofocus/>
  <div>
    <label>
      "Model"
      <combobox.Combobox
        placeholder="Cat 793F"
        text={@truck.model.text()}
        options={models.filter(model => text_search.contains(model, @truck.model.text()))}
        no_options=""
        form-part={edit @truck.model}
        on.input={editing.enter(edit @truck.model, value)}
        on.pick={editing.enter(edit @truck.model, value)}
      >
        view row(model) { "{model}" }
      </combobox.Combobox>
    </label>
  </div>
  <p class="muted">"Some updates are only for certain models, so this decides which it needs."</p>
}
