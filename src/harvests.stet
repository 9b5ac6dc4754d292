// Workers record what they landed. Those fish leave the cage's stock and go toward that day's
// orders, so that the plan doesn't propose them again. If a hold covers the day, they fill none.
import error
import format { Flat }
import json { Json }
import sql { Row }
import time { Date }
import server/db { Page, Tx }
import server/http { Created }
import server/row
import server/verbs { Verbs }
import ./access { Crew, Reader, User }
import ./calendar
import ./inputs { Paging, SomeFish }
import ./planning/bands { Band }
import ./planning/cage { Cage, Hold, Obstacle, SampleLife }
import ./policy
import ./records
import ./resends

pub fn add_routes(edit router: http.Router<User>) {
  resends.change(edit router, "POST /cages/:cage_id/harvests", add_harvest, resends.for_records)
  router.query("GET /cages/:cage_id/harvests", list_harvests)
  resends.change(edit router, "DELETE /harvests/:id", delete_harvest)
}

data NewHarvest is Json { fish: SomeFish, day: Date? = none }

// The estimate is saved, so that a later sample doesn't change it.
data Harvest is Json, Row {
  id: Int,
  cage_id: Int,
  day: Date,
  fish: Int,
  estimate: json.AsText<Map<Band, Int>>,
  recorded_by: Int,
}

// `withheld` isn't saved, since a hold can be placed or lifted afterward.
data HarvestView is Json { harvest: Flat<Harvest>, withheld: Bool }

fn Harvest.is_withheld(self, holds: [Hold]) -> Bool { holds.any(hold => hold.covers(@day)) }

fn Harvest.view(self, holds: [Hold]) -> HarvestView {
  HarvestView { harvest: Flat(self), withheld: @is_withheld(holds) }
}

// The database refuses a harvest of more fish than the cage had.
fn add_harvest(crew: Crew, edit tx: Tx, cage_id: Int, new: NewHarvest) -> Created<HarvestView> {
  day = calendar.day_of_record(new.day)
  cage = records.one_cage(edit tx, cage_id, day).cage
  estimate = json.AsText(estimate_landing(cage, day, policy.sample_life(), new.fish))
  saved = row.required(tx.execute_one<Harvest>("""
    insert into {access.harvests_to_change(crew)} (cage_id, day, fish, estimate, recorded_by)
    values ({cage_id}, {day}, {new.fish}, {estimate}, {crew.account_id}) returning *
    """))
  Created(saved.view(cage.holds))
}

// Refuses a day on which the cage had no fish, or no current sample.
fn estimate_landing(cage: Cage, day: Date, life: SampleLife, fish: SomeFish) -> Map<Band, Int> {
  claim succeeds == (cage.has_current_sample(day, life) and (cage.fish else 0) > 0)
  claim if succeeds {
    cage.sample is some(sample) and sample.mix.is_nearest_split(fish, bands.unlabeled(result))
  }

  for obstacle in cage.obstacles(day, life) {
    if refusal(obstacle) is some(refused) { fail refused }
  }

  sample = cage.sample else panic("a cage with no sample is refused")
  bands.labeled(sample.mix.estimate(fish))
}

fn refusal(obstacle: Obstacle) -> error.Error? {
  match obstacle {
    :veterinary_hold => none  // The fish are already ashore, so they're saved and withheld.
    :no_sample => error.conflict("the cage has no sample", code: "no_sample")
    :outdated_sample => error.conflict("the cage's sample is outdated", code: "outdated_sample")
    :not_counted => error.conflict("the cage hasn't been counted", code: "not_counted")
    :empty => error.conflict("the cage is empty", code: "empty")
  }
}

fn list_harvests(_: Reader, edit tx: Tx, cage_id: Int, paging: Paging) -> Page<HarvestView> {
  records.require_cage(edit tx, cage_id)
  holds = records.holds_on(edit tx, cage_id)
  harvests = access.harvests().where("cage_id = {cage_id}")
  page = tx.page<Harvest>(harvests, "day desc, id desc", paging.page())
  Page { items: page.items.map(harvest => harvest.view(holds)), next: page.next }
}

// For one that was entered by mistake.
fn delete_harvest(crew: Crew, edit tx: Tx, id: Int) {
  saved = error.found(tx.one<Harvest>("select * from {access.harvests()} where id = {id}"))
  holds = records.holds_on(edit tx, saved.cage_id)
  if saved.is_withheld(holds) and not access.may_delete_withheld(crew) {
    fail error.forbidden("only a manager may delete a withheld harvest")
  }

  tx.must_change("delete from {access.harvests_to_change(crew)} where id = {id}")
}
