// Workers record how many fish a cage holds. Its latest count replaces the earlier ones.
import json { Json }
import sql { Row }
import time { Date }
import server/db { Page, Tx }
import server/http { Created }
import server/row
import server/verbs { Verbs }
import ./access { Crew, Reader, User }
import ./calendar
import ./inputs { Paging }
import ./planning/bands { Fish }
import ./records
import ./resends

pub fn add_routes(edit router: http.Router<User>) {
  resends.change(edit router, "POST /cages/:cage_id/counts", add_count, resends.for_records)
  router.query("GET /cages/:cage_id/counts", list_counts)
}

data NewCount is Json { fish: Fish, counted_on: Date? = none }
data Count is Json, Row { id: Int, cage_id: Int, counted_on: Date, fish: Int, recorded_by: Int }

// The database refuses a count that is less than what has been harvested since its day.
fn add_count(crew: Crew, edit tx: Tx, cage_id: Int, new: NewCount) -> Created<Count> {
  records.require_cage(edit tx, cage_id)
  day = calendar.day_of_record(new.counted_on)
  Created(row.required(tx.execute_one<Count>("""
    insert into {access.counts_to_change(crew)} (cage_id, counted_on, fish, recorded_by)
    values ({cage_id}, {day}, {new.fish}, {crew.account_id}) returning *
    """)))
}

fn list_counts(_: Reader, edit tx: Tx, cage_id: Int, paging: Paging) -> Page<Count> {
  records.require_cage(edit tx, cage_id)
  counts = access.counts().where("cage_id = {cage_id}")
  tx.page<Count>(counts, "counted_on desc, id desc", paging.page())
}
