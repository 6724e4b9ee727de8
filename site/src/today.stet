// The date by her computer's calendar. Only the verdict reads it, to give a warning.
import locale
import time

pub var date = read_calendar()

fn read_calendar() -> time.Date? { locale.local_date(Clock.now()) }

// One long wait for midnight would overrun if the computer slept, or its clock were set.
task follow_calendar {
  loop {
    await sleep(1m)
    @date = read_calendar()
  }
}
