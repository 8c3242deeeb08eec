// Works out where the chart's line runs, in inches and dollars.
import ./cut_step { CutStep }
import ./goods { has_room }
import ./offers { Offer, find_offers }
import ./parcel { Edge, Parcel }
import ./rates { Rates, is_lower }
import ./trimming { look_ahead }
import ./units { Inches, Usd }

// A level stretch of the line.
pub data Tread { from: Inches, to: Inches, price: Usd }

// A parcel that has no bill yet has no line until the first trim that makes it fit, and no line
// goes past the deepest cut that the goods allow.
pub fn find_treads(parcel: Parcel, bill: Usd?, offers: [Offer]) -> List<Tread> {
  first = offers.first() else return []
  reach = first.trim.cut + look_ahead
  end = min(parcel.goods?.deepest_cut(parcel.box) else reach, reach)
  from_dots = List.filled_by(offers.size, i => {
    trim = offers[i].trim
    Tread { from: trim.cut, to: offers.get(i + 1)?.trim.cut else end, price: trim.price }
  })

  [Tread { from: 0, to: first.trim.cut, price: bill else return from_dots }] + from_dots
}

// At a whole number of steps, the line shows a bill that a cut of that depth gets, with room for
// the goods, and no other side does better.
pub proof fn the_line_shows_only_real_bills(
  rates: Rates,
  parcel: Parcel,
  step: CutStep,
  tread: Tread,
  cut: Inches,
) {
  spec offers = find_offers(rates, parcel, step)

  require find_treads(parcel, rates.bill(parcel), offers).has(tread)
  require tread.from <= cut <= tread.to and step.allows(cut)

  // Where a tread ends by falling to a dot, it's the dot that gives the bill.
  require cut == tread.from or not offers.any(offer => offer.trim.cut == cut)

  claim any edge: Edge { bill_after(rates, parcel, edge, cut) == tread.price }
  claim every edge: Edge {
    not is_lower(bill_after(rates, parcel, edge, cut), tread.price)
  }
}

// This is none if the cut leaves no box, or one that's refused or has no room for the goods.
spec fn bill_after(rates: Rates, parcel: Parcel, edge: Edge, cut: Inches) -> Usd? {
  if not 0 <= cut < parcel.box.side(edge) { return none }
  after = parcel.trimmed(edge, cut)
  if has_room(after.box, parcel) { rates.bill(after) } else { none }
}
