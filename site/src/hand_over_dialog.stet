// The dialog that gives a login a new owner.
import calls
import router
import widgets/dialog
import widgets/toasts
import ../../src/owners
import ../../src/reports { Report }
import ./words { day_text }

pub view HandOverDialog(report: Report, on.close) {
  live everyone = Server.owners.list()
  live also_off = Server.owners.also_off(report.id)
  live decision = calls.deciding_on(report.ownership)

  <dialog.Dialog aria-label="Hand over this login" on.close={on.close()}>
    <h2>"Hand over {report.details.name}"</h2>
    <form
      on.submit={
        await Server.owners.hand_over(@decision.seen, form)
        toasts.show("{report.details.name} has a new owner.", kind: :success)
        router.replace("/logins")
      }
    >
      <label>
        "New owner"
        <select name="owner_id" required>
          <option value="">"Choose someone"</option>
          for owner in @everyone else [] if owner.id != report.ownership.owner_id {
            <option value={owner.id}>
              {owner.name}
              if owner.is_invited { " (invited)" }
              if report.plan.cover_day is some(day) and (@also_off else []).has(owner.id) {
                " (also off on {day_text(day)})"
              }
            </option>
          }
        </select>
      </label>
      <p class="muted">
        "{report.owner} will still know the password. If they're leaving, add them as a helper, and have the new owner record that they were told."
      </p>
      <footer>
        <button type="button" on.click={on.close()}>"Cancel"</button>
        <button class="primary">"Give it to them"</button>
      </footer>
    </form>
  </dialog.Dialog>
}
