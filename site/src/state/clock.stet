// The time, and how much of it is left before the allowance expires.
import locale
import time
import ../rules/lab { Budget }

pub var now = Clock.now()
pub live today = day_of(@now)

task keep_time {
  loop {
    await sleep(1m)
    @now = Clock.now()
  }
}

pub fn day_of(moment: Moment) -> time.Date { locale.local_date(moment) else time.date(moment) }

// The whole hours until the last day ends, where the browser is.
pub fn hours_left(budget: Budget, moment: Moment) -> Int {
  last_second = time.TimeOfDay.of(23, 59, 59) else panic("that's a time")
  end = locale.moment_at(budget.last_day, last_second) else return 0
  max((end + 1s - moment).ms() / 1h.ms(), 0)
}

// No job can use more of those than its time limit.
pub fn usable_hours(budget: Budget, moment: Moment) -> Int {
  min(hours_left(budget, moment), budget.max_job_hours)
}
