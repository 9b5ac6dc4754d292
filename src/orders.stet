// The sales office enters buyers' orders, each for one band on one day.
import error
import json { Json }
import sql { Row }
import time { Date }
import server/db { Page, Tx }
import server/http { Created }
import server/row
import server/row_ids { Id }
import server/verbs { Verbs }
import ./access { Orders, Seller, User }
import ./calendar
import ./inputs { Name, Paging, SomeFish }
import ./planning/bands { Band }
import ./resends

pub fn add_routes(edit router: http.Router<User>) {
  resends.change(edit router, "POST /orders", add_order, resends.for_records)
  router.read("GET /orders", list_orders)
  resends.change(edit router, "PATCH /orders/:id", change_order)
  resends.change(edit router, "DELETE /orders/:id", cancel_order)
}

data Terms is Json, Row { buyer: Name, day: Date, band: Band, fish: SomeFish }
data Order is Json, Row { id: Id<Orders>, buyer: Text, day: Date, band: Band, fish: Int }

fn add_order(seller: Seller, edit tx: Tx, terms: Terms) -> Created<Order> {
  calendar.refuse_past(terms.day)
  Created(row.required(tx.execute_one<Order>("""
    insert into {access.orders(seller)} (buyer, day, band, fish)
    values ({terms.buyer}, {terms.day}, {terms.band}, {terms.fish}) returning *
    """)))
}

data Filter is http.Query { day: Date? = none }

fn list_orders(seller: Seller, filter: Filter, paging: Paging) -> Page<Order> {
  orders = access.orders(seller).where(match filter.day {
    some(day) => "day = {day}"
    none => "day >= {calendar.today()}"
  })

  db.page<Order>(orders, "day, id", paging.page())
}

fn change_order(seller: Seller, edit tx: Tx, id: Int, patch: http.Patch<Terms>) -> Order {
  terms = patch.applied_to(open_terms(seller, edit tx, id))
  calendar.refuse_past(terms.day)
  row.required(tx.execute_one<Order>("""
    update {access.orders(seller)}
    set buyer = {terms.buyer}, day = {terms.day}, band = {terms.band}, fish = {terms.fish}
    where id = {id} returning *
    """))
}

fn cancel_order(seller: Seller, edit tx: Tx, id: Int) {
  _ = open_terms(seller, edit tx, id)
  tx.must_change("delete from {access.orders(seller)} where id = {id}")
}

// The terms of an order that may still be changed. Once its day has passed, it's a record.
fn open_terms(seller: Seller, edit tx: Tx, id: Int) -> Terms {
  terms = error.found(tx.one<Terms>("select * from {access.orders(seller)} where id = {id}"))
  calendar.refuse_past(terms.day)
  terms
}
