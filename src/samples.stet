// Workers weigh a sample of a cage's fish, one by one. Its latest sample replaces the earlier ones.
import json { Json }
import sql { Row }
import time { Date }
import server/db { Page, Tx }
import server/http { Created }
import server/row
import server/verbs { Verbs }
import ./access { Crew, Reader, User }
import ./calendar
import ./inputs { Paging }
import ./planning/mix { Weights }
import ./records
import ./resends

pub fn add_routes(edit router: http.Router<User>) {
  resends.change(edit router, "POST /cages/:cage_id/samples", add_sample, resends.for_records)
  router.query("GET /cages/:cage_id/samples", list_samples)
  resends.change(edit router, "DELETE /samples/:id", delete_sample)
}

data NewWeighing is Json { grams: Weights, taken_on: Date? = none }

data Weighing is Json, Row {
  id: Int,
  cage_id: Int,
  taken_on: Date,
  grams: Weights,
  recorded_by: Int,
}

fn add_sample(crew: Crew, edit tx: Tx, cage_id: Int, new: NewWeighing) -> Created<Weighing> {
  records.require_cage(edit tx, cage_id)
  day = calendar.day_of_record(new.taken_on)
  Created(row.required(tx.execute_one<Weighing>("""
    insert into {access.samples_to_change(crew)} (cage_id, taken_on, grams, recorded_by)
    values ({cage_id}, {day}, {new.grams}::bigint[], {crew.account_id}) returning *
    """)))
}

fn list_samples(_: Reader, edit tx: Tx, cage_id: Int, paging: Paging) -> Page<Weighing> {
  records.require_cage(edit tx, cage_id)
  samples = access.samples().where("cage_id = {cage_id}")
  tx.page<Weighing>(samples, "taken_on desc, id desc", paging.page())
}

// For one that was entered by mistake, which could make an unsampled cage look ready.
fn delete_sample(crew: Crew, edit tx: Tx, id: Int) {
  tx.must_change("delete from {access.samples_to_change(crew)} where id = {id}")
}
