// The dialogs in which a planner adds a truck, and corrects one.
import editing { Draft }
import text_search
import time { Date }
import widgets/combobox
import widgets/dialog
import widgets/toasts
import ../../share/fleet { TruckDetails }
import ../../share/planning { Job }
import ../../src/truck_report
import ../../src/trucks
import ./layout { Field, FormButtons }
import ./plan_parts

pub view NewTruckDialog(models: [Text], on.close) {
  var draft = Draft<TruckDetails>.blank()

  <dialog.Dialog aria-label="Add a truck" on.close={on.close()}>
    <h2>"Add a truck"</h2>
    <form
      edits={edit @draft}
      key={1}
      on.submit={
        _ = await Server.trucks.add(form)
        toasts.show("The truck was added.", kind: :success)
        await on.close()
      }
    >
      <TruckFields truck={edit @draft} models={models}/>
      <FormButtons accept="Add" on.cancel={on.close()}/>
    </form>
  </dialog.Dialog>
}

pub view TruckDialog(id: Text, details: TruckDetails, models: [Text], today: Date, on.close) {
  var draft = Draft.of(details)

  <dialog.Dialog aria-label="Edit truck" on.close={on.close()}>
    <h2>"Edit {details.number}"</h2>
    <form
      edits={edit @draft}
      key={id}
      on.submit={
        // The server refuses until the planner has agreed to all that the change would drop.
        var agreed_ids = List<Text>()
        loop {
          await Server.trucks.change(id, form, agreed_ids: agreed_ids) catch e {
            if e.code != fleet.drops_updates { fail e }

            model = @draft.model.value() else panic("the form has just sent it")
            dropped = await Server.truck_report.would_drop(id, model)
            is_again = not agreed_ids.is_empty()
            if not await confirm_drop(details.number, dropped, today, is_again) { return }
            agreed_ids = dropped.map(job => copy job.update_id)
            continue
          }

          break
        }

        await on.close()
      }
    >
      <TruckFields truck={edit @draft} models={models}/>
      <FormButtons accept="Save" on.cancel={on.close()}/>
    </form>
  </dialog.Dialog>
}

// There's nothing to ask if someone has just withdrawn or ticked off what would have been dropped.
fn confirm_drop(number: Str, dropped: [Job], today: Date, is_again: Bool) -> Bool {
  if dropped.is_empty() { return true }

  why_again = if is_again { "Nothing was saved, because this list has changed. " } else { "" }
  lines = dropped.map(job => "• {job.name}, {plan_parts.due_text(job.deadline, today)}")
  await dialog.confirm(
    "Drop {dropped.size.with_noun("update", "updates")} from {number}?",
    detail: "{why_again}With its new model, the truck would go without:\n{lines.join("\n")}",
    accept: "Go ahead",
    decline: "Go back",
    is_destructive: true,
  )
}

view TruckFields(edit truck: Draft<TruckDetails>, models: [Text]) {
  <Field label="Fleet number" placeholder="HT-101" value={edit @truck.number} required autofocus/>
  <div>
    <label>
      "Model"
      <combobox.Combobox
        placeholder="Cat 793F"
        text={@truck.model.text()}
        options={models.filter(model => text_search.contains(model, @truck.model.text()))}
        no_options=""
        form-part={edit @truck.model}
        on.input={editing.enter(edit @truck.model, value)}
        on.pick={editing.enter(edit @truck.model, value)}
      >
        view row(model) { "{model}" }
      </combobox.Combobox>
    </label>
  </div>
  <p class="muted">"Some updates are only for certain models, so this decides which it needs."</p>
}
