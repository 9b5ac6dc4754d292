// Veterinary holds. A vet or a manager places one, and only a vet can end it early.
import error
import format { Flat }
import json { Json }
import sql { Row }
import time { Date }
import server/db { Page, Tx }
import server/http { Created }
import server/row
import server/row_ids { Id }
import server/verbs { Verbs }
import ./access { Holds, Reader, User, Vet, VetOrManager }
import ./calendar
import ./inputs { Paging }
import ./records
import ./resends

pub fn add_routes(edit router: http.Router<User>) {
  resends.change(edit router, "POST /cages/:cage_id/holds", place_hold, resends.for_records)
  router.query("GET /cages/:cage_id/holds", list_holds)
  resends.change(edit router, "POST /holds/:id/lift", lift_hold)
}

type Reason = Text
  where not it.is_blank() and it.char_count() <= 1000, "must have 1 to 1000 characters"

data NewHold is Json { reason: Reason, starts_on: Date? = none, ends_on: Date? = none }

data PlacedHold is Row {
  id: Id<Holds>,
  cage_id: Int,
  reason: Text,
  starts_on: Date,
  ends_on: Date?,
  placed_by: Int,
  lifted_on: Date?,
  lifted_by: Int?,
}

PlacedHold is Json { writes_null = true }

data Placement is Json { hold: Flat<PlacedHold>, withheld_fish: Int }

fn place_hold(caller: VetOrManager, edit tx: Tx, cage_id: Int, new: NewHold) -> Created<Placement> {
  records.require_cage(edit tx, cage_id)
  starts_on = new.starts_on else calendar.today()
  if new.ends_on is some(last) and last.is_before(starts_on) {
    fail error.bad_request("the hold would end before it starts", code: "ends_before_start")
  }

  placed = row.required(tx.execute_one<PlacedHold>("""
    insert into {access.holds_to_place(caller)} (cage_id, reason, starts_on, ends_on, placed_by)
    values ({cage_id}, {new.reason}, {starts_on}, {new.ends_on}, {caller.account_id}) returning *
    """))

  // This includes fish that another hold covers too.
  withheld_fish = row.required(tx.one<Int>("""
    select coalesce(sum(fish), 0)::bigint from {access.harvests()}
    where cage_id = {cage_id} and day between {starts_on} and coalesce({new.ends_on}, day)
    """))
  Created(Placement { hold: Flat(placed), withheld_fish })
}

fn list_holds(_: Reader, edit tx: Tx, cage_id: Int, paging: Paging) -> Page<PlacedHold> {
  records.require_cage(edit tx, cage_id)
  tx.page<PlacedHold>(access.holds().where("cage_id = {cage_id}"), "id desc", paging.page())
}

// Lifting it again changes nothing.
fn lift_hold(vet: Vet, edit tx: Tx, id: Int) -> PlacedHold {
  error.found(tx.execute_one<PlacedHold>("""
    update {access.holds_to_lift(vet)}
    set lifted_on = coalesce(lifted_on, {calendar.today()}),
      lifted_by = coalesce(lifted_by, {vet.account_id})
    where id = {id} returning *
    """))
}
