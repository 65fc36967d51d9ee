// The deals of the day, which everyone saw being made.
import ./sales { Sale }
import ./tickets { Holders, Offer, is_between_owners }

// A swap is an offer that was accepted.
pub type Deal = swap(Offer) | sale(Sale)

// A deal that was made after this many calls.
pub data Entry { deal: Deal, calls_made: Int }

pub spec fn sales_in(entries: [Entry]) -> [Sale] {
  entries.filter_map(entry => if entry.deal is :sale(sale) { some(sale) } else { none })
}

// Says that making these swaps in order, each between its tickets' owners, turns `dealt` into
// `holders`.
pub spec fn leads_to(dealt: Holders, entries: [Entry], holders: Holders) -> Bool {
  last = entries.last() else return holders == dealt
  earlier = entries[..entries.size - 1]
  match last.deal {
    :sale(_) => leads_to(dealt, earlier, holders)
    :swap(offer) => is_between_owners(offer, undone(offer, holders))
      and leads_to(dealt, earlier, undone(offer, holders))
  }
}

pub spec fn undone(offer: Offer, holders: Holders) -> Holders {
  var before = holders
  before[offer.given] = holders[offer.wanted]
  before[offer.wanted] = holders[offer.given]
  before
}
