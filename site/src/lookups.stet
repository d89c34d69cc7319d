// What several screens work out from a report.
import time
import ../../share/timing { has_left }
import ../../src/passwords { Waiter }
import ../../src/plans { Leaver, Plan }
import ../../src/reports { Report }

// Those who are shown as needing the new password.
pub fn still_waiting(report: Report) -> List<Waiter> {
  claim every waiter: Waiter {
    result.has(waiter)
      == (report.waiters.has(waiter)
        and not (waiter.last_day is some(last) and last < report.today))
  }

  waiting_on(report.waiters, report.today)
}

// Those who hadn't left by this day.
pub fn waiting_on(waiters: [Waiter], day: time.Date) -> List<Waiter> {
  waiters.filter(waiter => not has_left(waiter.last_day, day))
}

// Whether the change that shuts this leaver out needs cover.
pub fn needs_cover(plan: Plan, leaver: Leaver) -> Bool {
  plan.changes.any(change => change.day == leaver.shut_out_on and change.needs_cover)
}
