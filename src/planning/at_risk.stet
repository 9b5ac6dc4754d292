// Finds the orders behind a day's shortages.
import ./bands { Band }

// `buyer` is none for a reader who may not know who it is.
pub data Order { id: Int, buyer: Text?, band: Band, fish: Int }

// `orders` and `shortages` are those of one day.
pub fn list(orders: [Order], shortages: Map<Band, Int>) -> List<Order> {
  orders
    .filter(order => (shortages.get(order.band) else 0) > 0)
    .sorted_by(order => (order.band.from_grams, -order.fish, order.id))
}
