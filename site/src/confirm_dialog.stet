// The dialog in which an owner confirms that they've changed a password.
import calls
import locale
import time
import widgets/dialog
import widgets/toasts
import ../../share/timing { has_left, is_later_change }
import ../../src/passwords { Holder, Knowledge, Waiter }
import ./layout { Field }
import ./lookups { waiting_on }

pub view ConfirmChangeDialog(name: Str, knowledge: Knowledge, waiters: [Waiter], on.close) {
  live decision = calls.deciding_on(knowledge)
  var typed_day: time.Date? = knowledge.today
  live day = @typed_day else knowledge.today
  live cleared = knowledge.holders.filter(it => is_later_change(@day, it.told_on, knowledge.today))
  live told_since =
    knowledge.holders.filter(it => not is_later_change(@day, it.told_on, knowledge.today))
  live shut_out = @cleared.filter(holder => not may_have_new_password(holder, @day))
  live offered = @cleared.filter(holder => may_have_new_password(holder, @day))
  live in_doubt = @offered.filter(holder => has_left(holder.last_day, @day))
  live waiting = waiting_on(waiters, @day)

  <dialog.Dialog aria-label="Confirm a change" on.close={on.close()}>
    <h2>"Confirm a change to {name}"</h2>
    <form
      data-never-store=""
      on.submit={
        await Server.passwords.confirm_change(@decision.seen, form)
        toasts.show("The change is confirmed.", kind: :success)
        await on.close()
      }
    >
      <p class="muted">"Change the password first, and sign out the account's other sessions."</p>
      <Field label="Changed on" name="day" type="date" value={edit @typed_day} required/>
      if not @shut_out.is_empty() {
        <p class="alert success">"This shuts out {names(@shut_out)}."</p>
      }
      if not @told_since.is_empty() {
        <p class="alert warning">
          "{names(@told_since)} will still count as knowing it, having been told on or after that day."
        </p>
      }
      if not @in_doubt.is_empty() {
        <p class="alert warning">
          "{names(@in_doubt)} had left, but you recorded telling them today. If that was the old password, untick them to shut them out."
        </p>
      }
      if not @offered.is_empty() or not @waiting.is_empty() {
        <NewPasswordChoices holders={@offered} waiting={@waiting}/>
      }
      <footer>
        <button type="button" on.click={on.close()}>"Cancel"</button>
        <button class="primary">"Confirm"</button>
      </footer>
    </form>
  </dialog.Dialog>
}

// On the day of a change, only the owner knows which password someone was told.
fn may_have_new_password(holder: Holder, day: time.Date) -> Bool {
  holder.told_on >= day or not has_left(holder.last_day, day)
}

view NewPasswordChoices(holders: [Holder], waiting: [Waiter]) {
  <fieldset name="helper_ids">
    <legend>"Who have you given the new password?"</legend>
    for holder in holders { <HelperBox id={holder.id} name={holder.name}/> }
    for waiter in waiting { <HelperBox id={waiter.id} name={waiter.name}/> }
  </fieldset>
}

// A box starts ticked, since counting someone who doesn't know is safer than missing one who does.
view HelperBox(id: Str, name: Str) {
  <label><input type="checkbox" name="helper_ids" value={id} checked/>{name}</label>
}

fn names(holders: [Holder]) -> Text { locale.list(holders.map(holder => holder.name)) }
