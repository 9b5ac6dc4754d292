// Routes that write, and how long each remembers an Idempotency-Key. The library's own `change`
// can't keep one for more than a day. It also keeps its keys apart from these, so every write goes
// through here, and a key that's reused on any other route is still refused.
import error
import json
import type_parts
import server/db { Recorded, Tx }
import server/http { Input }
import server/marks
import server/repeats
import server/row_ids { Searchable }
import server/verbs { Caller, Outcome }
import ./access { User, Writer }

// For a write that adds a record. A boat's tablet can be out of reach for days.
pub const for_records = 24h * 30

// For any other write.
const for_other_writes = 24h

// Adds a route whose handler is one transaction, as `Verbs.change` does. A caller who isn't
// admitted is refused before a body that's too large is.
pub fn change<W: Caller<User> + Writer, A: record of Input, O: Searchable + Outcome of Recorded>(
  edit router: http.Router<User>,
  route: Route<W, A>,
  handler: pure fn(W, edit Tx, ..A) -> O fails error.Error | json.Error allowing marks.InTx,
  key_lasts: Duration = for_other_writes,
) {
  from handler

  router.writes(route.planned, before_body: call => { _ = admit<W>(call) }, steps: call => {
    key = key_of<W>(call, key_lasts)
    verbs.change_once<http.Router<User>, W, A, O>(call, key, :optional, (caller, tx) => {
      handler(caller, edit tx, ..call.inputs<A>())
    })
  })
}

fn admit<W: Caller<User>>(call: http.Call<W.By>) -> W {
  W.Tx.by_itself(tx => W.admit(call.verified(), call.inputs<W.Given>(), edit tx))
}

// This is none if the request has no key, and fails if its key is malformed.
fn key_of<W: Caller<User> + Writer>(call: http.Call<W.By>, lifetime: Duration) -> repeats.Key? {
  library_key = try repeats.key_sent(call)
  if is_held_by_earlier_version(library_key) { library_key } else { own_key<W>(call, lifetime) }
}

fn own_key<W: Caller<User> + Writer>(call: http.Call<W.By>, lifetime: Duration) -> repeats.Key? {
  (request, whose) = (call.request, access.key_owner(admit<W>(call).account()))
  compared = (request.whole_target(), copy call.sent().body())
  repeats.key(request, whose, try request.header("idempotency-key"), compared, lifetime)
}

// Before keys lasted 30 days, the server saved the library's keys. One of those stays in force for
// a day, so a request that has it has to go on using it.
fn is_held_by_earlier_version(library_key: repeats.Key) -> Bool {
  match db.transaction(tx => tx.claim_key(library_key)) {
    :same(_) | :different(_) => true
    :first | :lapsed | :unsettled => false
    :running => fail repeats.still_running()
  }
}

// A method and a path, as in "POST /orders". It doesn't compile unless each `:name` is read.
pub type Route<W: Caller<User>, A> { planned: read http.Planned<http.Writes, W.By> }

pub Route<W: Caller<User>, A: record of Input> is FromLiteral<()> {
  fn plan(pieces: [Str], _known: [type_parts.Nothing?]) -> http.Planned<http.Writes, W.By>
      fails type_parts.Refused {
    http.plan<http.Writes, User, W.By>(pieces[0], W.checks, http.taken_by<A>)
  }

  fn fill(plan: http.Planned<http.Writes, W.By>, .._holes: ()) -> Route<W, A> {
    Route { planned: plan }
  }
}
