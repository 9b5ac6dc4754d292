// A day is a day on the farm's own calendar, wherever the server runs.
import error
import time { Date }
import tzdata

const farm_zone = tzdata.load("Europe/Athens") else panic("the time zone is missing")

pub fn today() -> Date { day_at(Clock.now()) }

fn day_at(moment: Moment) -> Date { farm_zone.to_local(moment).date }

// For days near the present, since the calendar ends with the year 9999.
pub fn days_after(day: Date, days: Int) -> Date {
  day.plus_days(days) else panic("the calendar has ended")
}

// The day on which something was done, which is today unless the caller says otherwise.
pub fn day_of_record(given: Date?) -> Date {
  day = given else today()
  if day.is_after(today()) {
    fail error.bad_request("that day hasn't come yet", code: "future_day")
  }

  day
}

pub fn refuse_past(day: Date) {
  if day.is_before(today()) {
    fail error.bad_request("that day has passed", code: "past_day")
  }
}

test "the day turns at midnight in Greece, in winter and in summer" {
  (moment, day) = each(
    ("2027-01-10T21:59:59Z", "2027-01-10"),
    ("2027-01-10T22:00:00Z", "2027-01-11"),
    ("2027-07-10T20:59:59Z", "2027-07-10"),
    ("2027-07-10T21:00:00Z", "2027-07-11"),
  )
  expect "{day_at(time.parse(moment) else panic("not a time"))}" == day
}
