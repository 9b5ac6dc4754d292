// Shows the plan. It's made afresh for each request, so it follows a new hold or order at once.
import json { Json }
import time { Date }
import server/db
import server/http
import server/verbs { Verbs }
import ./access { Reader, User }
import ./calendar
import ./plan_view { DayView }
import ./planning/at_risk { Order }
import ./planning/farm { Farm, UnsoldLimit }
import ./policy
import ./records

pub fn add_routes(edit router: http.Router<User>) {
  // The largest farm's plan takes seconds, and a busy server would otherwise cut it short. The
  // orders at risk aren't paged, and reading and sending a very long list outgrows the usual
  // limits.
  router.with(http.Options { slow: :finish, cpu: 10s, memory: 1 << 30 }, group => {
    group.read("GET /plan", show_coming_days)
    group.read("GET /plan/:day", show_day)
  })
}

const default_unsold_limit = 10

data Options is http.Query { unsold_per_sold: UnsoldLimit? = none }

data Outlook is Json { through: Date, days: List<DayView> }

fn show_coming_days(reader: Reader, request: http.Request, options: Options) -> Outlook {
  days = coming_days()
  var (state, orders) = read_farm(reader, days, options, shown_days: days)
  state.days.retain(demand => not demand.is_idle())
  Outlook {
    through: days[days.size - 1],
    days: request.compute(() => plan_view.show(state, orders)),
  }
}

// The other days are planned too, so that this shows what the whole plan does.
fn show_day(reader: Reader, request: http.Request, day: Date, options: Options) -> DayView {
  var days = coming_days()
  calendar.refuse_past(day)
  days.push_unique(day)
  var (state, orders) = read_farm(reader, days, options, shown_days: [day])

  // An idle day is planned by itself, to show its limits and its excluded cages.
  if state.days.any(demand => demand.day == day and demand.is_idle()) {
    state.days.retain(demand => demand.day == day)
  } else {
    state.days.retain(demand => not demand.is_idle())
  }

  shown = request.compute(() => plan_view.show(state, orders))
  shown.first_where(planned => planned.day == day) else panic("each of the farm's days has a plan")
}

// From today until even a sample taken today is outdated, after which no cage can be proposed.
fn coming_days() -> List<Date> {
  today = calendar.today()
  today.through(calendar.days_after(today, policy.sample_life()))
}

// Returns the farm, and the orders of `shown_days`. They come from one snapshot, so that the orders
// add up to the farm's totals. `days` is in order, and begins with today.
fn read_farm(
  reader: Reader,
  days: [Date],
  options: Options,
  shown_days: [Date],
) -> (Farm, Map<Date, List<Order>>) {
  db.snapshot(tx => {
    cages = records.all_cages(edit tx, days[0]).map(record => record.cage)
    state = Farm {
      days: records.demand(edit tx, days, cages),
      cages,
      sample_life: policy.sample_life(),
      unsold_per_sold: options.unsold_per_sold else default_unsold_limit,
    }

    (state, records.orders_by_day(edit tx, reader, shown_days))
  })
}
