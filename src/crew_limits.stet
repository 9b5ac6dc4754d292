// Managers say what the crew can land: on an ordinary day, and on any day that's different.
import time { Date }
import server/db { Tx }
import server/http
import server/row
import server/verbs { Verbs }
import ./access { Manager, Reader, User }
import ./calendar
import ./planning/limits { Limits }
import ./records
import ./resends

pub fn add_routes(edit router: http.Router<User>) {
  router.query("GET /limits", show_standing)
  resends.change(edit router, "PUT /limits", set_standing)
  router.query("GET /limits/:day", show_for_day)
  resends.change(edit router, "PUT /limits/:day", set_for_day)
}

fn show_standing(_: Reader, edit tx: Tx) -> Limits { records.standing_limits(edit tx) }

fn set_standing(manager: Manager, edit tx: Tx, new: Limits) -> Limits {
  row.required(tx.execute_one<Limits>("""
    update {access.standing_limits_to_change(manager)}
    set smallest_haul = {new.smallest_haul}, most_cages = {new.most_cages},
      most_fish = {new.most_fish}
    where is_only_row returning *
    """))
}

fn show_for_day(_: Reader, edit tx: Tx, day: Date) -> Limits {
  calendar.refuse_past(day)
  tx.one<Limits>("select * from {access.day_limits()} where day = {day}") else Limits {}
}

fn set_for_day(manager: Manager, edit tx: Tx, day: Date, new: Limits) -> Limits {
  calendar.refuse_past(day)
  row.required(tx.execute_one<Limits>("""
    insert into {access.day_limits_to_change(manager)} (day, smallest_haul, most_cages, most_fish)
    values ({day}, {new.smallest_haul}, {new.most_cages}, {new.most_fish})
    on conflict (day) do update set smallest_haul = excluded.smallest_haul,
      most_cages = excluded.most_cages, most_fish = excluded.most_fish
    returning *
    """))
}
