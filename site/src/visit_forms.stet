// The dialogs in which a planner books, changes and cancels visits. Each says what the truck's plan
// would become, before anything is saved.
import calls
import editing { Draft }
import form_state
import time { Date }
import widgets/dialog
import ../../share/fleet { BookedVisit, Booking, SpareMinutes, VisitDetails }
import ../../share/words
import ../../src/truck_report
import ../../src/visits
import ./later_visits_box { Followers, LaterVisitsBox }
import ./layout { Field, FormButtons }
import ./visit_preview { Preview }

// The fields start with `day`, `minutes` and `work`.
pub view NewVisitDialog(
  truck_id: Text,
  number: Str,
  day: Date? = none,
  minutes: SpareMinutes? = none,
  work: Str = "",
  on.close,
) {
  var draft = Draft<Booking>.blank().preset((edit new) => {
    if day is some(given) { new.first.day.set(given) }
    if minutes is some(given) { new.first.spare_minutes.set(given) }
    new.first.work.set(work)
  })

  live truck = Server.truck_report.get(truck_id)

  <dialog.Dialog aria-label="Book a visit" on.close={on.close()}>
    <h2>"Book a visit for {number}"</h2>
    <form
      edits={edit @draft}
      key={truck_id}
      on.submit={
        await Server.visits.book(truck_id, form)
        await on.close()
      }
    >
      <VisitFields visit={edit @draft.first}/>
      <label><input type="checkbox" checked={edit @draft.repeat}/>"Repeat"</label>
      if @draft.repeat.is_on() {
        <div class="pair">
          <Field
            label="Days apart"
            inputmode="numeric"
            value={edit @draft.repeat.days_apart}
            required
          />
          <Field
            label="Visits in all"
            inputmode="numeric"
            value={edit @draft.repeat.times}
            required
          />
        </div>
      }
      <Preview saved={@truck?.workload} replaced_ids={[]} proposed={@draft.value()?.visits()}/>
      <FormButtons accept="Book" on.cancel={on.close()}/>
    </form>
  </dialog.Dialog>
}

// `visit` may be as it was when it was pressed, so this follows any later change to it by itself.
// `minutes` is a suggestion, to start with in place of what's saved.
pub view VisitDialog(
  truck_id: Text,
  number: Str,
  visit: BookedVisit,
  minutes: SpareMinutes? = none,
  on.close,
) {
  live truck = Server.truck_report.get(truck_id)
  live saved = @truck?.workload.visits.first_where(it => it.id == visit.id) else visit
  live decision = calls.deciding_on(@saved)
  var draft = Draft.of(@saved.details)

  live offered = Followers(@truck?.workload.visits else [], @saved.details.day, @draft.day.value())
  var is_ticked = false
  live following = if @is_ticked { @offered } else { Followers {} }

  // A preset would be saved over someone else's change without asking, but an entry isn't.
  task enter_suggestion {
    if minutes is some(given) { await form_state.enter("visit", "spare_minutes", "{given}") }
  }

  <dialog.Dialog aria-label="Change a visit" on.close={on.close()}>
    <h2>"Change {number}'s visit"</h2>
    <form
      id="visit"
      edits={edit @draft}
      key={visit.id}
      on.submit={
        await Server.visits.change(visit.id, form, moves_later: not @following.visits.is_empty())
        await on.close()
      }
    >
      if minutes is some(given) {
        has = @saved.details.spare_minutes.with_noun("spare minute", "spare minutes")
        <p class="alert">"This visit has {has} now. The suggestion is {given}."</p>
      }
      <VisitFields visit={edit @draft}/>
      <LaterVisitsBox count={@offered.visits.size} is_ticked={edit @is_ticked}/>
      <Preview
        saved={@truck?.workload}
        replaced_ids={[copy visit.id] + @following.visits.map(it => copy it.id)}
        proposed={@following.behind(@draft.value())}
      />
      <FormButtons accept="Save" on.cancel={on.close()}>
        <button
          type="button"
          class="ghost danger"
          on.click={
            if await confirm_removal(number, @saved.details.day) {
              await Server.visits.cancel(@decision.seen)
              await on.close()
            }
          }
        >
          "Remove visit"
        </button>
      </FormButtons>
    </form>
  </dialog.Dialog>
}

fn confirm_removal(number: Str, day: Date) -> Bool {
  await dialog.confirm(
    "Remove {number}'s visit on {words.day_and_month(day)}?",
    detail: "Its updates move to the next visits with room. Anything that's ticked off stays.",
    accept: "Remove",
    decline: "Keep it",
    is_destructive: true,
  )
}

view VisitFields(edit visit: Draft<VisitDetails>) {
  <div class="pair">
    <Field label="Day" type="date" value={edit @visit.day} required autofocus/>
    <Field
      label="Spare minutes"
      name="spare_minutes"
      inputmode="numeric"
      value={edit @visit.spare_minutes}
      required
    />
  </div>
  <Field label="What it's in for" placeholder="500-hour service" value={edit @visit.work}/>
}
