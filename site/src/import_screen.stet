// A planner enters the workshop's schedule, sees what it would do, and goes back or goes ahead.
import router
import widgets/toasts
import ../../share/fleet { Schedule }
import ../../src/imports { Preview }
import ../../src/schedule { Remark }
import ./import_preview { PreviewDetails, Remarks }
import ./layout { Shell }
import ./schedule_file { ChooseFile }

// The preview is kept as it came, and isn't live, so that it can't change unnoticed.
data Proposal { given: Schedule, preview: Preview }

// The preview has an address of its own, so that the browser's Back also returns to the text.
view ImportScreen(preview: Bool = false) at "/calendar/import" in Shell {
  live _access = await Server.imports.check_access()
  var text = ""
  var is_whole_fleet = false
  var errors = List<Remark>()
  var latest: Proposal? = none
  var refusals = 0
  live proposal = if preview { @latest } else { none }

  fn show(given: Schedule) {
    (@errors, @latest) = match await Server.imports.preview(given) {
      :wrong(lines) => (lines, none)
      :ready(ready) => ([], Proposal { given, preview: ready })
    }
  }

  fn go_ahead(shown: Proposal) {
    await Server.imports.save(shown.given, shown.preview.fingerprint) catch e {
      if e.code != fleet.not_as_shown { fail e }
      await show(shown.given)
      @refusals += 1
      return
    }

    toasts.show("The schedule was imported.", kind: :success)
    router.push("/calendar")
  }

  <title>"Import a schedule"</title>
  <header>
    <h1 id="top" tabindex="-1">"Import a schedule"</h1>
    if @proposal is some(proposal) {
      <div class="row">
        <button on.click={router.return_to("/calendar/import")}>"Go back"</button>
        if not proposal.preview.changes.is_empty() {
          <button class="primary" on.click={await go_ahead(proposal)}>"Go ahead"</button>
        }
      </div>
    }
  </header>
  if preview and @refusals > 0 {
    <p class="alert warning" role="alert" id="refused" key={@refusals}>
      "Nothing was saved, because the schedule would no longer do what you were shown. Check it again."
    </p>
  }
  if not @errors.is_empty() {
    <div class="stack" id="errors">
      <p class="alert danger" role="alert">
        "{@errors.size.with_noun("line is", "lines are")} wrong, so nothing can be saved."
      </p>
      <Remarks remarks={@errors} label="Wrong lines"/>
    </div>
  }
  <form
    key={1}
    hidden={@proposal is not none}
    on.input={@latest = none}
    on.submit={
      @refusals = 0
      await show(form)
      if @latest is not none { router.step("/calendar/import?preview=true") }
      Window.focus("top")
    }
  >
    <div>
      <label>
        "Schedule"
        <textarea
          name="text"
          rows="10"
          wrap="off"
          spellcheck="false"
          placeholder={example}
          value={edit @text}
          required
        ></textarea>
      </label>
    </div>
    <ChooseFile on.read={(@text, @errors, @latest) = (value, [], none)}/>
    <p class="muted">
      "Paste CSV, or cells from a spreadsheet. The first line names the columns: Order, Truck and "
      "Day, and Minutes (or Spare minutes) and Work if you have them. Where those two are blank, a "
      "visit keeps its own."
    </p>
    <div>
      <label>
        <input type="checkbox" name="is_whole_fleet" checked={edit @is_whole_fleet}/>
        "This is the whole fleet's schedule"
      </label>
      <small class="muted">
        "Visits that have an order but no row are then removed, from today to the schedule's last day."
      </small>
    </div>
    <footer>
      <button type="button" on.click={router.push("/calendar")}>"Cancel"</button>
      <button class="primary">"Preview"</button>
    </footer>
  </form>
  if @proposal is some(proposal) {
    <PreviewDetails preview={proposal.preview} key={proposal.preview.fingerprint}/>
  }
}

const example = "Order,Truck,Day,Minutes,Work\nW1,HT-101,8/3/2027,60,500-hour service"
