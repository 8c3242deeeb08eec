// Works out where the chart's line runs, in inches and dollars.
import ./cut_step { CutStep }
import ./goods { has_room }
import ./offers { Offer, find_offers }
import ./parcel { Edge, Parcel }
import ./rates { Rates, is_lower }
import ./shrinking { deeper_cut_never_costs_more }
import ./trimming { look_ahead, price_drops }
import ./units { Inches, Usd }

// A level stretch of the line.
pub data Tread { from: Inches, to: Inches, price: Usd }

// The bill runs to the first dot, if there is a bill. Each dot's price then runs to the next dot,
// or to the chart's edge, unless its own side can't be cut that far.
pub fn find_treads(parcel: Parcel, bill: Usd?, offers: [Offer]) -> List<Tread> {
  first = offers.first() else return []
  from_dots = List.filled_by(offers.size, i => {
    trim = offers[i].trim
    next = offers.get(i + 1)?.trim.cut else (first.trim.cut + look_ahead)
    Tread { from: trim.cut, to: min(next, parcel.deepest_cut(trim.edge)), price: trim.price }
  })

  [Tread { from: 0, to: first.trim.cut, price: bill else return from_dots }] + from_dots
}

// At a whole number of steps, the line shows a bill that a cut of that depth gets, with room for
// the goods, and no other side does better.
pub proof fn the_line_shows_only_real_bills(
  rates: Rates,
  parcel: Parcel,
  step: CutStep,
  tread: Tread,
  cut: Inches,
) {
  spec offers = find_offers(rates, parcel, step)

  require find_treads(parcel, rates.bill(parcel), offers).has(tread)
  require tread.from <= cut <= tread.to and step.allows(cut)

  // Where a tread ends by falling to a dot, it's the dot that gives the bill.
  require cut == tread.from or not offers.any(offer => offer.trim.cut == cut)

  claim any edge: Edge { bill_after(rates, parcel, edge, cut) == tread.price }
  claim every edge: Edge {
    not is_lower(bill_after(rates, parcel, edge, cut), tread.price)
  }

  spec (bill, first) = (rates.bill(parcel), offers[0].trim)
  prove every later in 0..offers.size {
    every earlier in 0..later {
      (a, b) = (offers[earlier].trim, offers[later].trim)
      a.cut < b.cut and a.price > b.price
    }
  }

  // The table has every cut that does better, and none of them is this shallow.
  prove cut <= first.cut + look_ahead and not is_lower(bill, tread.price)

  only_listed_cuts_do_better(rates, parcel, step, cut, tread.price)

  // The side that the tread follows can spare this cut.
  if offers.first_where(offer => offer.trim.cut == tread.from) is some(dot) {
    prove dot.trim.price == tread.price and cut <= parcel.deepest_cut(dot.trim.edge)
    cutting_on_costs_no_more(rates, parcel, dot.trim.edge, dot.trim.cut, cut, tread.price)
  } else {
    prove bill == tread.price and cut <= first.cut <= parcel.deepest_cut(first.edge)
    prove parcel.trimmed(first.edge, 0) == parcel
    cutting_on_costs_no_more(rates, parcel, first.edge, 0, cut, tread.price)
  }
}

proof fn only_listed_cuts_do_better(
  rates: Rates,
  parcel: Parcel,
  step: CutStep,
  cut: Inches,
  price: Usd,
) {
  spec offers = find_offers(rates, parcel, step)

  require offers.first() is some(first) and cut <= first.trim.cut + look_ahead and step.allows(cut)
  require not is_lower(rates.bill(parcel), price)
  require every offer in offers {
    if offer.trim.cut <= cut { offer.trim.price >= price }
  }

  claim every edge: Edge { not is_lower(bill_after(rates, parcel, edge, cut), price) }

  prove every trim in price_drops(rates.cards(), parcel, step) {
    if trim.cut <= cut { trim.price >= price }
  }
}

proof fn cutting_on_costs_no_more(
  rates: Rates,
  parcel: Parcel,
  edge: Edge,
  from: Inches,
  cut: Inches,
  price: Usd,
) {
  require 0 <= from <= cut <= parcel.deepest_cut(edge) and parcel.holds_goods()
  require rates.bill(parcel.trimmed(edge, from)) == price
  claim not is_lower(price, bill_after(rates, parcel, edge, cut))

  deeper_cut_never_costs_more(rates.cards(), parcel, edge, from, cut)
}

// This is none if the cut leaves no box, or one that's refused or has no room for the goods.
spec fn bill_after(rates: Rates, parcel: Parcel, edge: Edge, cut: Inches) -> Usd? {
  if not 0 <= cut < parcel.box.side(edge) { return none }
  after = parcel.trimmed(edge, cut)
  if has_room(after.box, parcel) { rates.bill(after) } else { none }
}
