// Turns the trims that lower the bill into advice: what each saves, with whom, and why.
import fields
import ./carriers { Carrier }
import ./measuring { measure }
import ./parcel { Parcel }
import ./pricing { ChargeKind, Quote, quote }
import ./rate_card { RateCard }
import ./rates { Rates }
import ./trimming { Trim, price_drops }
import ./units { Inches, Usd, inches, pounds }

// A deeper cut has to save this much more before it's pointed out.
const notable_drop: Usd = 1

pub data Offer {
  trim: Trim,
  // The size of the side before it's cut.
  side: Inches,
  // This is none if the parcel had no price to begin with.
  saving: Usd?,
  carrier: Carrier,
  reason: Text,
}

pub Offer is fields.Fields

pub fn Offer.instruction(self) -> Text { "{inches(@trim.cut)} off the {inches(@side)} side" }

pub fn find_offers(rates: Rates, parcel: Parcel) -> List<Offer> {
  price_drops(rates.cards(), parcel).map(trim => offer_for(trim, rates, parcel))
}

fn offer_for(trim: Trim, rates: Rates, parcel: Parcel) -> Offer {
  trimmed = parcel.trimmed(trim.edge, trim.cut)
  carrier = rates.cheapest(trimmed).first() else panic("a trim has a price")
  Offer {
    trim,
    side: parcel.box.side(trim.edge),
    saving: rates.bill(parcel).map(bill => bill - trim.price),
    carrier,
    reason: reason(rates.card(carrier), parcel, trimmed),
  }
}

// What the trim changes on this carrier's own quote. It reads on from the carrier's name.
fn reason(card: RateCard, whole: Parcel, trimmed: Parcel) -> Text {
  (some(before), some(after)) =
    (quote(card, whole), quote(card, trimmed)) else return "now takes it"
  (heavier, lighter) = (measure(card, whole).billable, measure(card, trimmed).billable)
  var changes = List<Text>()
  if has(before, :length_fee) and not has(after, :length_fee) {
    changes.push("drops its length fee")
  }

  if has(before, :girth_fee) and not has(after, :girth_fee) { changes.push("drops its girth fee") }
  if lighter < heavier { changes.push("bills {pounds(heavier - lighter)} less") }
  changes.join(" and ")
}

fn has(found: Quote, kind: ChargeKind) -> Bool { found.listed().any(charge => charge.kind == kind) }

// The smallest trim may save pennies just short of one that escapes a fee. This finds the offer at
// which the price falls furthest, unless that's the first or is too slight to mention.
pub fn steepest_later(offers: [Offer]) -> Offer? {
  var steepest: Offer? = none, to_beat = max((try offers.first()).saving else 0, notable_drop)
  for i in 1..offers.size {
    drop = offers[i - 1].trim.price - offers[i].trim.price
    if drop > to_beat { (steepest, to_beat) = (offers[i], drop) }
  }

  steepest
}

// Says why there are no offers.
pub fn why_none(rates: Rates, parcel: Parcel) -> Text {
  if rates.cards().all(card => parcel.weight > card.max_weight) {
    return "It's too heavy for every carrier. Try splitting it in two."
  }

  carrier =
    rates.cheapest(parcel).first() else return "It has to shrink on more than one side to fit."
  if measure(rates.card(carrier), parcel).size_weight <= parcel.weight {
    "You're already paying for its actual weight, and not for air."
  } else {
    "No cut to a single side gets below this price."
  }
}
