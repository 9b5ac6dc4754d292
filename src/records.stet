// Reads the farm's records into the values that planning works on.
import error
import json
import sql { Row }
import time { Date }
import server/db { Tx }
import ./access { Reader }
import ./planning/at_risk { Order }
import ./planning/bands { Band, ByBand, Fish, band_count }
import ./planning/cage { Cage, Hold, Sample }
import ./planning/farm { Demand, Landing }
import ./planning/limits { Limits }
import ./planning/mix { Mix, Weights }

// What planning needs of a cage, and the day of the count that its stock comes from.
pub data CageRecord { cage: Cage, counted_on: Date? }

// Every cage, as it was at the end of `day`, or is now if that's today. Each has the holds
// that cover that day or a later one.
pub fn all_cages(edit tx: Tx, day: Date) -> List<CageRecord> {
  read_cages(edit tx, access.cages(), day)
}

// Fails with 404 if there's no such cage.
pub fn one_cage(edit tx: Tx, id: Int, day: Date) -> CageRecord {
  var found = read_cages(edit tx, access.cages().where("id = {id}"), day)
  error.found(found.pop())
}

pub fn require_cage(edit tx: Tx, id: Int) {
  _ = error.found(tx.one<Int>("select id from {access.cages()} where id = {id}"))
}

data HoldRow is Row { cage_id: Int, hold: Hold }

fn read_cages(edit tx: Tx, cages: sql.Rows<access.Cages>, day: Date) -> List<CageRecord> {
  rows = cage_rows(edit tx, cages, day)
  holds = tx.all<HoldRow>("""
    select * from {access.holds()}
    where cage_id = any({rows.map(row => row.id)})
      and (ends_on is null or ends_on >= {day}) and (lifted_on is null or lifted_on > {day})
    """)

  rows.map(row => {
    own_holds = holds.filter(held => held.cage_id == row.id).map(held => held.hold)
    CageRecord {
      cage: Cage {
        id: row.id,
        name: row.name,
        fish: row.fish,
        sample: row.sample(),
        holds: own_holds,
      },
      counted_on: row.counted_on,
    }
  })
}

data CageRow is Row {
  id: Int,
  name: Text,
  fish: Fish?,
  counted_on: Date?,
  taken_on: Date?,
  grams: Weights?,
  emptied_on: Date?,
}

fn CageRow.sample(self) -> Sample? {
  Sample { taken_on: try @taken_on, mix: Mix.of(try @grams), emptied_on: @emptied_on }
}

// The query's parts are explained here and only marked in it, since a longer text takes longer to
// run.
// - The stock is the latest count, less the harvests since.
// - The count and the sample are the latest of each.
// - The restocking finds the first day that the sampled fish had all gone, if others came after.
//   `recount` is each day with a count after the sample, up to the last count that found fish.
//   `earlier` is the last count before that day, and `harvested` is what was taken between the two.
//   If that's all of `earlier`, the cage was empty.
fn cage_rows(edit tx: Tx, cages: sql.Rows<access.Cages>, day: Date) -> List<CageRow> {
  tx.all<CageRow>("""
    select cage.id, cage.name, sampled.taken_on, sampled.grams, emptied_on,
      -- stock
      counted.counted_on, counted.fish - (
        select coalesce(sum(fish), 0)::bigint from {access.harvests()}
        where cage_id = cage.id and harvest.day <= {day}
          and (harvest.day, harvest.id) > (counted.counted_on, counted.id)) as fish
    from {cages}

    -- count
    left join lateral (
      select * from {access.counts()} where cage_id = cage.id and counted_on <= {day}
      order by counted_on desc, id desc limit 1) counted on true

    -- sample
    left join lateral (
      select * from {access.samples()} where cage_id = cage.id and taken_on <= {day}
      order by taken_on desc, id desc limit 1) sampled on true

    -- restocking
    cross join lateral (
      select min(harvested.last_day) as emptied_on
      from (
        select distinct counted_on as day from {access.counts()}
        where cage_id = cage.id and counted_on > sampled.taken_on and counted_on <= (
          select max(counted_on) from {access.counts()}
          where cage_id = cage.id and fish > 0 and counted_on <= {day})) recount
      cross join lateral (
        select * from {access.counts()} where cage_id = cage.id and counted_on < recount.day
        order by counted_on desc, id desc limit 1) earlier
      cross join lateral (
        select coalesce(sum(fish), 0) as fish,
          coalesce(max(harvest.day), earlier.counted_on) as last_day
        from {access.harvests()}
        where cage_id = cage.id and harvest.day < recount.day
          and (harvest.day, harvest.id) > (earlier.counted_on, earlier.id)) harvested
      where harvested.fish = earlier.fish and harvested.last_day >= sampled.taken_on) emptied
    order by cage.id
    """)
}

// All of a cage's holds, including those that have ended.
pub fn holds_on(edit tx: Tx, cage_id: Int) -> List<Hold> {
  tx.all<HoldRow>("select * from {access.holds()} where cage_id = {cage_id}").map(row => row.hold)
}

pub fn standing_limits(edit tx: Tx) -> Limits {
  tx.one<Limits>("select * from {access.standing_limits()} where is_only_row")
    else panic("a migration adds this row")
}

data LandingRow is Row { cage_id: Int, day: Date, estimate: json.AsText<Map<Band, Int>> }

fn LandingRow.landing(self) -> Landing {
  var estimate: ByBand = [0; band_count]
  for band, fish in @estimate.value { estimate[Int(band)] = fish }
  Landing { cage_id: @cage_id, estimate }
}

data DayLimitsRow is Row { day: Date, own: Limits }

// One for each of `days`. `cages` has to have every hold on those days.
pub fn demand(edit tx: Tx, days: [Date], cages: [Cage]) -> List<Demand> {
  totals =
    tx.all<access.OrderTotal>("select * from {access.order_totals()} where day = any({days})")
  rows = tx.all<LandingRow>("select * from {access.harvests()} where day = any({days})")
  standing = standing_limits(edit tx)
  special = tx.all<DayLimitsRow>("select * from {access.day_limits()} where day = any({days})")

  days.map(day => {
    var ordered: ByBand = [0; band_count]
    for total in totals.filter(total => total.day == day) { ordered[Int(total.band)] = total.fish }

    landings = rows.filter(row => row.day == day).map(row => row.landing())
    own = special.first_where(row => row.day == day)?.own else Limits {}
    Demand.of(day, ordered, own.over(standing), landings, cages)
  })
}

// Has those of `days` that have any orders.
pub fn orders_by_day(edit tx: Tx, reader: Reader, days: [Date]) -> Map<Date, List<Order>> {
  rows =
    tx.all<access.OrderRow>("select * from {access.orders_in_plan(reader)} where day = any({days})")

  var orders = Map<Date, List<Order>>()
  for row in take rows {
    access.OrderRow { id, buyer, day, band, fish } = take row
    orders.get_or_insert(day, []).push(Order { id, buyer, band, fish })
  }

  orders
}
