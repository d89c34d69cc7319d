// What has been done to one login.
import locale
import ../../src/history { ListedEntry }
import ../../src/state { Event }
import ./words { day_text }

pub view History(entries: [ListedEntry]) {
  <h2>"History"</h2>
  <ul class="list history">
    for entry in entries {
      <li>
        <div>
          <span class="what">"{entry.by} {describe(entry.event)}."</span>
          <small>{day_text(entry.day)}</small>
        </div>
      </li>
    }
  </ul>
}

fn describe(event: Event) -> Text {
  match event {
    :added => "added this login"
    :told(names) => "gave the password to {locale.list(names)}"
    :changed(day) => "confirmed that it changed on {day_text(day)}"
    :allowed(days) => "set it to change within {days.with_noun("day", "days")}"
    :handed_to(name) => "handed it to {name}"
  }
}
