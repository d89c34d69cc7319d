// Someone's days off: the viewer's own, or anyone's for a coordinator.
import editing { Draft }
import locale
import widgets/dialog
import widgets/toasts
import ../../share/rota { Absence, Weekday }
import ../../src/days_off { PersonRota }
import ./layout { Field, Shell }
import ./words { day_text }

const week: List<Weekday> = [1, 2, 3, 4, 5, 6, 7]

view MyDaysOffScreen() at "/days-off" in Shell {
  live person = await Server.days_off.mine()

  <DaysOff heading="Your days off" person={@person}/>
}

view TheirDaysOffScreen(id: Text) at "/days-off/{id}" in Shell {
  live person = await Server.days_off.of_person(id)

  <DaysOff heading="{@person.name}'s days off" person={@person}/>
}

view DaysOff(heading: Str, person: PersonRota) {
  coming = person.rota.absences.filter(absence => absence.last >= person.today)
  past = person.rota.absences.filter(absence => absence.last < person.today)

  <title>{heading}</title>
  <header>
    <hgroup>
      <h1>{heading}</h1>
      <p>"Plans keep off these days, and warn the coordinators when they can't."</p>
    </hgroup>
  </header>
  <div class="columns">
    <section>
      <h2>"Every week"</h2>
      <WeeklyForm person_id={person.person_id} saved={person.rota.weekdays_off}/>
    </section>
    <section>
      <h2>"Absences"</h2>
      if coming.is_empty() { <p class="empty">"No absences are coming up."</p> }
      <AbsenceList person_id={person.person_id} absences={coming}/>
      if not past.is_empty() {
        <details>
          <summary>"Earlier absences"</summary>
          <AbsenceList person_id={person.person_id} absences={past}/>
        </details>
      }
    </section>
    <section>
      <h2>"Add an absence"</h2>
      <NewAbsenceForm person_id={person.person_id}/>
    </section>
  </div>
}

view WeeklyForm(person_id: Text, saved: List<Weekday>) {
  var draft = Draft.of(saved)

  <form
    edits={edit @draft}
    key={person_id}
    on.submit={
      await Server.days_off.set_weekly(person_id, form)
      toasts.show("The weekly days off are saved.", kind: :success)
    }
  >
    <fieldset>
      <legend>"Off on"</legend>
      for weekday in week key weekday {
        <label>
          <input type="checkbox" value={weekday} checked={edit @draft}/>
          {locale.weekday_name(weekday)}
        </label>
      }
    </fieldset>
    <button>"Save weekly days off"</button>
  </form>
}

view AbsenceList(person_id: Text, absences: [Absence]) {
  fn remove(absence: Absence) {
    if await dialog.confirm("Remove this absence?", detail: span_text(absence), accept: "Remove") {
      await Server.days_off.remove_absence(person_id, absence.id)
    }
  }

  <ul class="list absences">
    for absence in absences {
      <li>
        <div>{span_text(absence)}</div>
        <button
          class="ghost small"
          aria-label="Remove {span_text(absence)}"
          on.click={await remove(absence)}
        >
          "Remove"
        </button>
      </li>
    }
  </ul>
}

fn span_text(absence: Absence) -> Text {
  if absence.first == absence.last { return day_text(absence.first) }
  "{day_text(absence.first)} to {day_text(absence.last)}"
}

view NewAbsenceForm(person_id: Text) {
  <form
    on.submit={
      await Server.days_off.add_absence(person_id, form)
      form.reset()
    }
  >
    <Field label="First day" name="first" type="date" required/>
    <Field label="Last day" name="last" type="date" required/>
    <button class="primary">"Add"</button>
  </form>
}
