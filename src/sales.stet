// The sales of steps. Everyone hears who bought which kind of step, so a sale doesn't hold the
// step.
import ./rule { Slot }
import ./tickets { Seat }

// A step's price in minutes.
pub type Price = Int where 5 <= it <= 15

// `slot` is the one whose step the seller was told.
pub data Sale { buyer: Seat, seller: Seat, slot: Slot, price: Price }

// What your first, second and third purchases cost.
pub const your_prices: [Price; 3] = [5, 10, 15]

pub const visitors_price: Price = 5

pub fn purchases(buyer: Seat, sales: [Sale]) -> List<Sale> {
  sales.filter(sale => sale.buyer == buyer)
}

// The minutes that the seat paid for steps, less those that it received.
pub fn net_paid(seat: Seat, sales: [Sale]) -> Int {
  claim -15 * sales.size <= result <= 15 * sales.size

  sales.sum(sale => {
    paid = if sale.buyer == seat { sale.price } else { 0 }
    received = if sale.seller == seat { sale.price } else { 0 }
    paid - received
  })
}
