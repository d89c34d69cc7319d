// A chart of one login's deadlines, which shows why its departures are grouped as they are.
import locale
import time
import ../../share/rota { Rota }
import ../../src/plans { Leaver, Plan }
import ./words
import ./words { day_text }

// The days that the chart covers. It starts today, since the past can't be planned.
data Scale { first: time.Date, days: Int }

fn Scale.new(plan: Plan, today: time.Date) -> Scale {
  last = plan.leavers.map(leaver => max(leaver.deadline, leaver.shut_out_on)).max() else today
  Scale { first: today, days: max(14, time.days_between(today, last) + 2) }
}

// How far across the chart a day begins, as a percentage. Earlier days are cut off at its edge.
fn Scale.start_of(self, day: time.Date) -> F64 { @percent(time.days_between(@first, day)) }
fn Scale.end_of(self, day: time.Date) -> F64 { @percent(time.days_between(@first, day) + 1) }
fn Scale.percent(self, days: Int) -> F64 { 100.0 * F64(days.clamp(0, @days)) / F64(@days) }

fn Scale.labeled_days(self) -> List<time.Date> {
  step = @days.ceil_div(5)
  List.filled_by(@days / step, i => @first.plus_days(i * step) else @first)
}

// The first and last of each run of days off. A chart can cover years, so it draws each run once.
fn Scale.runs_off(self, rota: Rota) -> List<(time.Date, time.Date)> {
  var runs = List<(time.Date, time.Date)>()
  for offset in 0..@days {
    day = @first.plus_days(offset) else panic("a deadline is long before the last date")
    if not rota.is_off(day) { continue }
    if runs.last() is some((first, last)) and time.days_between(last, day) == 1 {
      runs[runs.size - 1] = (first, day)
    } else {
      runs.push((day, day))
    }
  }

  runs
}

pub view Timeline(
  plan: Plan,
  broadcast_days: [time.Date],
  owner: Str,
  owner_rota: Rota,
  today: time.Date,
) {
  scale = Scale(plan, today)

  <div class="timeline">
    <span class="days-off" aria-hidden="true">
      for (first, last) in scale.runs_off(owner_rota) key first {
        <Bar kind="band" from={scale.start_of(first)} to={scale.end_of(last)}/>
      }
    </span>
    <span></span>
    <div class="axis" aria-hidden="true">
      for day in scale.labeled_days() key day {
        <span style.left="{scale.start_of(day)}%">{locale.date(day, :month_and_day)}</span>
      }
    </div>
    for leaver in plan.leavers {
      <span class="who">{leaver.name}</span>
      <Track
        leaver={leaver}
        tip={summary(plan, leaver)}
        scale={scale}
        broadcast_days={broadcast_days}
      />
    }
  </div>
  <p class="key timeline-key">
    <span><i class="here"></i>"Still helping"</span>
    <span><i class="in-time"></i>"Time allowed"</span>
    <span><i class="too-late"></i>"Past the deadline"</span>
    <span><i class="stripe"></i>"On air"</span>
    <span><i class="band"></i>"{owner} is off"</span>
    <span><i class="marker"></i>"Planned change"</span>
  </p>
}

view Track(leaver: Leaver, tip: Str, scale: Scale, broadcast_days: [time.Date]) {
  (leaves, due) = (scale.end_of(leaver.last_day), scale.end_of(leaver.deadline))
  (change_starts, change_ends) =
    (scale.start_of(leaver.shut_out_on), scale.end_of(leaver.shut_out_on))

  <div class="track" role="img" tabindex="0" aria-label={tip} data-tip={tip}>
    for day in broadcast_days key day {
      <Bar kind="stripe" from={scale.start_of(day)} to={scale.end_of(day)}/>
    }
    <Bar kind="here" from={0.0} to={leaves}/>
    <Bar kind="in-time" from={leaves} to={due}/>
    <Bar kind="too-late" from={due} to={change_ends}/>
    <i class="marker" style.left="{(change_starts + change_ends) / 2.0}%"></i>
  </div>
}

view Bar(kind: Literal, from: F64, to: F64) {
  if from < to {
    <i class={kind} style.left="{from}%" style.width="{to - from}%"></i>
  }
}

fn summary(plan: Plan, leaver: Leaver) -> Text {
  "Last day {day_text(leaver.last_day)}. Deadline {day_text(leaver.deadline)}. Change {day_text(leaver.shut_out_on)}{words.cover_note(plan, leaver)}."
}
