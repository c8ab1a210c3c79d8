// How the software team ticks an update off, and corrects a record.
import calls { Seen }
import editing { Draft }
import icons { Icon }
import widgets/dialog
import widgets/toasts
import ../../src/installations { Record }
import ./layout { Field, FormButtons }

// `what` names the update and the truck, as in "Brakes on HT-1".
pub view TickButton(truck_id: Text, update_id: Text, what: Text) {
  <button
    class="small"
    aria-label="Tick off {what}"
    disabled={tick_off.running_for(what)}
    on.click={tick_off(what, truck_id, update_id)}
  >
    <Icon name={icons.check}/>
    "Tick off"
  </button>
}

// This is outside the view because the button goes as soon as the tick is saved.
action tick_off(what: Text, truck_id: Text, update_id: Text) {
  skip if running for what

  record = await Server.installations.tick_off(truck_id, update_id)
  @offers.push(Offer { what, record })
}

// A saved tick whose Undo is on offer.
data Offer { what: Text, record: Record }

var offers = List<Offer>()

// The layout draws this, so that an offer lasts from one screen to the next.
pub view UndoOffers() {
  for offer in @offers key offer.record { <UndoOffer offer={offer}/> }
}

view UndoOffer(offer: Offer) {
  // If an action waited for the toast, the page would take it for a change that isn't saved yet.
  task wait_for_undo {
    text: Text = "Ticked off {offer.what}, as done today."
    if await toasts.show_with_button(text, "Undo", kind: :success) { undo(offer.record) }
    @offers.retain(it => it != offer)
  }
}

action undo(record: Record) {
  overlap if running

  // allow(unchecked-edit): this is the record as the tick made it, which no refresh changes.
  await Server.installations.take_back(Seen.of(record))
}

pub view CorrectButton(record: Record, what: Text) {
  var is_open = false

  <button class="ghost icon small" aria-label="Correct {what}" on.click={@is_open = true}>
    <Icon name={icons.pencil}/>
  </button>
  if @is_open {
    <RecordDialog record={record} what={what} on.close={@is_open = false}/>
  }
}

view RecordDialog(record: Record, what: Text, on.close) {
  live decision = calls.deciding_on(record)
  var draft = Draft.of(record.day)

  <dialog.Dialog aria-label="Correct an installation" on.close={on.close()}>
    <h2>{what}</h2>
    <p class="muted">"Recorded by {record.recorded_by}."</p>
    <form
      edits={edit @draft}
      key={(record.truck_id, record.update_id)}
      on.submit={
        await Server.installations.correct_day(record.truck_id, record.update_id, form)
        await on.close()
      }
    >
      <Field label="Installed on" type="date" value={edit @draft} required autofocus/>
      <FormButtons accept="Save" on.cancel={on.close()}>
        <button
          type="button"
          class="ghost danger"
          on.click={await Server.installations.take_back(@decision.seen)}
        >
          "It isn't installed"
        </button>
      </FormButtons>
    </form>
  </dialog.Dialog>
}
