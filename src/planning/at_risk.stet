// Finds the orders behind a day's shortages.
import ./bands { Band, fish_in }

// `buyer` is none for a reader who may not know who it is.
pub data Order { id: Int, buyer: Text?, band: Band, fish: Int }

// `orders` and `shortages` are those of one day.
pub fn list(orders: [Order], shortages: Map<Band, Int>) -> List<Order> {
  claim is_sound(result, orders, shortages)

  orders
    .filter(order => (shortages.get(order.band) else 0) > 0)
    .sorted_by(order => (order.band.from_grams, -order.fish, order.id))
}

// ## What's claimed of every list

pub spec fn is_sound(listed: [Order], orders: [Order], shortages: Map<Band, Int>) -> Bool {
  opaque  // Looking inside slows the proofs of the plan's other claims.
  is_permutation(listed, orders.filter(order => fish_in(shortages, order.band) > 0))
    and listed.sorted((a, b) => comes_before(a, b))
    and every band: Band {
      ordered(listed, band) == if fish_in(shortages, band) > 0 { ordered(orders, band) } else { 0 }
    }
}

spec fn comes_before(a: Order, b: Order) -> Bool {
  if a.band != b.band { return a.band.from_grams < b.band.from_grams }
  if a.fish != b.fish { a.fish > b.fish } else { a.id < b.id }
}

spec fn ordered(orders: [Order], band: Band) -> Int {
  orders.sum(order => if order.band == band { order.fish } else { 0 })
}
