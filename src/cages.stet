// Managers name the cages, and everyone can see how each stands today.
import error
import json { Json }
import sql { Row }
import server/db { Tx }
import server/http { Created, SignedIn }
import server/row
import server/row_ids { Id }
import server/verbs { Verbs }
import ./access { Cages, Manager }
import ./calendar
import ./inputs { Name }
import ./planning/cage { Cage }
import ./records

pub fn add_routes(edit router: http.Router<Text>) {
  router.change("POST /cages", add_cage)
  router.change("PATCH /cages/:id", rename_cage)
  router.query("GET /cages", list_cages)
  router.query("GET /cages/:id", show_cage)
}

// This bounds the time that a plan takes.
const max_cages = 200

data Naming is Json { name: Name }
data Named is Json, Row { id: Id<Cages>, name: Text }

fn add_cage(manager: Manager, edit tx: Tx, new: Naming) -> Created<Named> {
  cages = access.cages_to_change(manager)
  if row.required(tx.one<Int>("select count(*) from {cages}")) >= max_cages {
    fail error.conflict("the farm has as many cages as it may", code: "too_many_cages")
  }

  added = tx.execute_one<Named>("insert into {cages} (name) values ({new.name}) returning *")
  Created(row.required(added))
}

fn rename_cage(manager: Manager, edit tx: Tx, id: Int, new: Naming) -> Named {
  error.found(
    tx.execute_one<Named>(
      "update {access.cages_to_change(manager)} set name = {new.name} where id = {id} returning *"
    )
  )
}

data CageView { id: Int, name: Text, fish: Int? }
CageView is Json { writes_null = true }

data CageList is Json { items: List<CageView> }

fn list_cages(_: SignedIn<Text>, edit tx: Tx) -> CageList {
  today = calendar.today()
  CageList { items: records.all_cages(edit tx, today).map(cage => view(cage)) }
}

fn show_cage(_: SignedIn<Text>, edit tx: Tx, id: Int) -> CageView {
  today = calendar.today()
  view(records.one_cage(edit tx, id, today))
}

fn view(cage: Cage) -> CageView { CageView { id: cage.id, name: cage.name, fish: cage.fish } }
