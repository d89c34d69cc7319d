// The dialogs that add a helper and edit one.
import calls
import editing { Draft }
import widgets/dialog
import ../../src/helpers { Details, ListedHelper }
import ./layout { Field }

pub view NewHelperDialog(may_set_date: Bool, on.close) {
  var draft = Draft<Details>.blank()

  <dialog.Dialog aria-label="New helper" on.close={on.close()}>
    <h2>"New helper"</h2>
    <form
      edits={edit @draft}
      key={1}
      on.submit={
        _ = await Server.helpers.add(form)
        form.reset()
        await on.close()
      }
    >
      <HelperFields helper={edit @draft} may_set_date={may_set_date}/>
      <footer>
        <button type="button" on.click={on.close()}>"Cancel"</button>
        <button class="primary">"Add"</button>
      </footer>
    </form>
  </dialog.Dialog>
}

pub view EditHelperDialog(helper: ListedHelper, on.close) {
  live decision = calls.deciding_on(helper)
  var draft = Draft.of(helper.details)

  fn remove() {
    question = "Remove {helper.details.name}?"
    detail = "For someone who is leaving, set their last day instead."
    if await dialog.confirm(question, detail: detail, accept: "Remove", is_destructive: true) {
      await Server.helpers.remove(@decision.seen)
    }
  }

  <dialog.Dialog aria-label="Edit a helper" on.close={on.close()}>
    <h2>"Edit {helper.details.name}"</h2>
    <form
      edits={edit @draft}
      key={helper.id}
      on.submit={
        await Server.helpers.update(helper.id, form)
        await on.close()
      }
    >
      <HelperFields helper={edit @draft} may_set_date={true}/>
      <footer>
        <button type="button" class="ghost start" on.click={await remove()}>"Remove helper"</button>
        <button type="button" on.click={on.close()}>"Cancel"</button>
        <button class="primary">"Save"</button>
      </footer>
    </form>
  </dialog.Dialog>
}

view HelperFields(edit helper: Draft<Details>, may_set_date: Bool) {
  <Field label="Name" value={edit @helper.name} required autocomplete="off" autofocus/>
  <Field label="Job" value={edit @helper.job} placeholder="Social desk"/>
  if may_set_date {
    <Field label="Last day" type="date" value={edit @helper.last_day}/>
    <p class="muted">"Leave the last day blank if it isn't known yet."</p>
  } else {
    <p class="muted">"A coordinator will enter their last day."</p>
  }
}
