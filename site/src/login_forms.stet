// The dialogs that add a login and edit one.
import calls
import editing { Draft }
import router
import widgets/dialog
import ../../src/logins { Details }
import ../../src/reports { Report }
import ../../src/state { Kind }
import ./layout { Field }
import ./words

pub view NewLoginDialog(on.close) {
  var draft = Draft<Details>.blank()

  <dialog.Dialog aria-label="New login" on.close={on.close()}>
    <h2>"New login"</h2>
    <form
      edits={edit @draft}
      key={1}
      on.submit={
        id = await Server.logins.add(form)
        form.reset()
        router.push("/logins/{id}")
      }
    >
      <LoginFields login={edit @draft}/>
      <footer>
        <button type="button" on.click={on.close()}>"Cancel"</button>
        <button class="primary">"Add"</button>
      </footer>
    </form>
  </dialog.Dialog>
}

pub view EditLoginDialog(report: Report, on.close) {
  live decision = calls.deciding_on(report.details)
  var draft = Draft.of(report.details)

  fn remove() {
    question = "Remove {report.details.name}?"
    detail = "Its history goes with it."
    if await dialog.confirm(question, detail: detail, accept: "Remove", is_destructive: true) {
      await Server.logins.remove(report.id, @decision.seen)
      router.replace("/logins")
    }
  }

  <dialog.Dialog aria-label="Edit this login" on.close={on.close()}>
    <h2>"Edit this login"</h2>
    <form
      edits={edit @draft}
      key={report.id}
      on.submit={
        await Server.logins.update(report.id, form)
        await on.close()
      }
    >
      <LoginFields login={edit @draft}/>
      <footer>
        <button type="button" class="ghost start" on.click={await remove()}>"Remove login"</button>
        <button type="button" on.click={on.close()}>"Cancel"</button>
        <button class="primary">"Save"</button>
      </footer>
    </form>
  </dialog.Dialog>
}

view LoginFields(edit login: Draft<Details>) {
  <Field
    label="Name"
    value={edit @login.name}
    placeholder="Instagram"
    required
    autocomplete="off"
    autofocus
  />
  <label>
    "Kind"
    <select value={edit @login.kind}>
      for kind in Kind.all {
        <option value={kind.name}>{words.kind_text(kind)}</option>
      }
    </select>
  </label>
  <Field
    label="Days to change it after someone leaves"
    type="number"
    value={edit @login.days_allowed}
    required
  />
  <p class="muted">
    "With 1, it has to change on the day after their last. More days let more departures share a change."
  </p>
}
