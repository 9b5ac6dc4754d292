// Managers name the cages, and everyone can see how each stands today.
import error
import json { Json }
import sql { Row }
import time { Date }
import server/db { Tx }
import server/http { Created }
import server/row
import server/row_ids { Id }
import server/verbs { Verbs }
import ./access { Cages, Manager, Reader, User }
import ./calendar
import ./inputs { Name }
import ./planning/bands { Band }
import ./planning/cage { Obstacle }
import ./policy
import ./records { CageRecord }
import ./resends

pub fn add_routes(edit router: http.Router<User>) {
  resends.change(edit router, "POST /cages", add_cage)
  resends.change(edit router, "PATCH /cages/:id", rename_cage)
  router.query("GET /cages", list_cages)
  router.query("GET /cages/:id", show_cage)
}

// This bounds the time that a plan takes.
const max_cages = 200

data Naming is Json { name: Name }
data Named is Json, Row { id: Id<Cages>, name: Text }

fn add_cage(manager: Manager, edit tx: Tx, new: Naming) -> Created<Named> {
  cages = access.cages_to_change(manager)
  if row.required(tx.one<Int>("select count(*) from {cages}")) >= max_cages {
    fail error.conflict("the farm has as many cages as it may", code: "too_many_cages")
  }

  added = tx.execute_one<Named>("insert into {cages} (name) values ({new.name}) returning *")
  Created(row.required(added))
}

fn rename_cage(manager: Manager, edit tx: Tx, id: Int, new: Naming) -> Named {
  error.found(
    tx.execute_one<Named>(
      "update {access.cages_to_change(manager)} set name = {new.name} where id = {id} returning *"
    )
  )
}

data SampleView { taken_on: Date, good_through: Date, bands: Map<Band, Int> }

data CageView {
  id: Int,
  name: Text,
  fish: Int?,
  counted_on: Date?,
  sample: SampleView? = none,
  estimate: Map<Band, Int>? = none,
  obstacles: List<Obstacle>,
}

CageView is Json { writes_null = true }

data CageList is Json { items: List<CageView> }

fn list_cages(_: Reader, edit tx: Tx) -> CageList {
  today = calendar.today()
  CageList { items: records.all_cages(edit tx, today).map(record => view(record, today)) }
}

fn show_cage(_: Reader, edit tx: Tx, id: Int) -> CageView {
  today = calendar.today()
  view(records.one_cage(edit tx, id, today), today)
}

fn view(record: CageRecord, today: Date) -> CageView {
  cage = record.cage
  life = policy.sample_life()
  var shown = CageView {
    id: cage.id,
    name: cage.name,
    fish: cage.fish,
    counted_on: record.counted_on,
    obstacles: cage.obstacles(today, life),
  }

  if cage.sample is some(sample) {
    shown.estimate = cage.fish.map(fish => bands.labeled(sample.mix.estimate(fish)))
    shown.sample = SampleView {
      taken_on: sample.taken_on,
      good_through: calendar.days_after(sample.taken_on, sample.lasts(life)),
      bands: bands.labeled(sample.mix.counts),
    }
  }

  shown
}
