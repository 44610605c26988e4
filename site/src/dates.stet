// Dates, by the reader's own calendar.
import locale
import time

var today = local_today()

// A page may be left open overnight.
task follow_calendar {
  loop {
    await sleep(1m)
    @today = local_today()
  }
}

fn local_today() -> time.Date { local_day(Clock.now()) }

pub fn local_day(at: Moment) -> time.Date { locale.local_date(at) else time.date(at) }

pub view EndDate(day: time.Date) {
  live days_left = time.days_between(@today, day)

  if @days_left < 0 {
    "Was due to end on {locale.date(day)}"
  } else if @days_left == 0 {
    "Ends today"
  } else {
    "{@days_left.with_noun("day", "days")} left, until {locale.date(day)}"
  }
}

pub view DueDate(day: time.Date) {
  if day < @today {
    <span class="due danger">"Overdue since {locale.date(day)}"</span>
  } else if day == @today {
    <span class="due warning">"Follow up today"</span>
  } else {
    <span class="due">"Follow up by {locale.date(day)}"</span>
  }
}
