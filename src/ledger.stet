// The deals of the day, which everyone saw being made.
import ./sales { Sale }
import ./tickets { Offer }

// A swap is an offer that was accepted.
pub type Trade = swap(Offer) | sale(Sale)

// A deal that was made after this many calls.
pub data Entry { trade: Trade, calls_made: Int }

pub spec fn sales_in(entries: [Entry]) -> [Sale] {
  entries.filter_map(entry => if entry.trade is :sale(sale) { some(sale) } else { none })
}
