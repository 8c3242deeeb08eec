// Turns the trims that lower the bill into advice: what each saves, with whom, and why.
import fields
import ./carriers { Carrier }
import ./cut_step { CutStep }
import ./entry { Entry }
import ./goods { has_room }
import ./measuring { measure, really_fits }
import ./parcel { Carton, Edge, Parcel }
import ./pricing { ChargeKind, Quote, price, quote }
import ./rate_card { RateCard }
import ./rates { Rates, is_lower, lowest_price }
import ./trimming { Trim, keeps_its_promise, price_drops, smallest_trim }
import ./units { Inches, Usd, inches, pounds }

// A deeper cut has to save this much more before it's pointed out.
const notable_drop: Usd = 1

pub data Offer {
  trim: Trim,
  // The size of the side before it's cut.
  side: Inches,
  // This is none if the parcel had no price to begin with.
  saving: Usd?,
  carrier: Carrier,
  reason: Text,
}

pub Offer is fields.Fields

pub fn Offer.instruction(self) -> Text { describe_cut(@trim.cut, @side) }

pub fn describe_cut(cut: Inches, side: Inches) -> Text {
  "{inches(cut)} off the {inches(side)} side"
}

pub fn find_offers(rates: Rates, parcel: Parcel, step: CutStep) -> List<Offer> {
  claim never panics
  claim result.map(offer => offer.trim) == price_drops(rates.cards(), parcel, step)
  claim every offer in result { delivers_what_it_says(offer, rates, parcel) }
  claim every offer in result { step.allows(offer.trim.cut) }

  drops = price_drops(rates.cards(), parcel, step)

  // A trim at any step is also one in hundredths.
  prove every trim in drops {
    keeps_its_promise(trim, rates.cards(), parcel, :hundredth, rates.bill(parcel))
  }

  drops.map(trim => offer_for(trim, rates, parcel))
}

// A seller who follows the offer's instruction gets all that it says.
spec fn delivers_what_it_says(offer: Offer, rates: Rates, parcel: Parcel) -> Bool {
  trim = offer.trim
  if offer.side != parcel.box.side(trim.edge) or not 0 < trim.cut < offer.side { return false }
  after = parcel.trimmed(trim.edge, trim.cut)
  is_saving_right = match rates.bill(parcel) {
    some(bill) => offer.saving is some(saving) and saving > 0 and trim.price + saving == bill
    none => offer.saving is none
  }

  is_saving_right
    and after.holds_goods()
    and rates.bill(after) == trim.price
    and rates.cheapest(after).first() == offer.carrier
    and price(rates.card(offer.carrier), after) == trim.price
    and really_fits(rates.card(offer.carrier), after)
}

// Neither an offer nor a carrier's own trim leaves a box that's too small for the padded goods, and
// a box that's too small already gets neither.
pub proof fn no_trim_crushes_the_goods(
  rates: Rates,
  card: RateCard,
  parcel: Parcel,
  step: CutStep,
  trim: Trim,
) {
  require find_offers(rates, parcel, step).any(offer => offer.trim == trim)
    or smallest_trim([card], parcel, step, price(card, parcel)) == trim
  claim 0 < trim.cut < parcel.box.side(trim.edge)
    and has_room(parcel.box.trimmed(trim.edge, trim.cut), parcel)
  claim has_room(parcel.box, parcel)
}

// If any carrier would beat the bill for a box with one side cut down by whole steps, which still
// holds the goods, the first offer cuts no more than that. This is said without the code that makes
// a trim, rounds it, fits the goods or searches.
pub proof fn no_smaller_cut_helps(
  rates: Rates,
  parcel: Parcel,
  step: CutStep,
  carrier: Carrier,
  box: Carton,
  side: Inches,
  cut: Inches,
) {
  require cut > 0 and step.allows(cut)
  require box.is_cut_from(parcel.box, side, cut) and has_room(box, parcel)
  require is_lower(price(rates.card(carrier), Parcel { ..parcel, box }), rates.bill(parcel))
  claim find_offers(rates, parcel, step).first() is some(offer) and offer.trim.cut <= cut

  spec edge = if side == parcel.box.length {
    Edge.length
  } else if side == parcel.box.width {
    Edge.width
  } else {
    Edge.height
  }

  // That box is one of those that the search covers, and it lowers the bill.
  prove cut < parcel.box.side(edge)
  spec (cards, after) = (rates.cards(), parcel.trimmed(edge, cut))
  prove after == Parcel { ..parcel, box }
  prove is_lower(rates.bill(after), rates.bill(parcel))
  prove is_lower(lowest_price(cards, after), lowest_price(cards, parcel))
  prove price_drops(cards, parcel, step).first() is some(trim) and trim.cut <= cut
}

// Offers that leave the same box have the same price, saving and carrier, whatever their steps.
pub proof fn step_never_changes_a_price(
  rates: Rates,
  parcel: Parcel,
  step: CutStep,
  other_step: CutStep,
  offer: Offer,
  other: Offer,
) {
  require find_offers(rates, parcel, step).has(offer)
  require find_offers(rates, parcel, other_step).has(other)
  require parcel.trimmed(offer.trim.edge, offer.trim.cut)
    == parcel.trimmed(other.trim.edge, other.trim.cut)
  claim offer.trim.price == other.trim.price
  claim offer.saving == other.saving and offer.carrier == other.carrier
}

// From what's typed, through an offer's button, to the bill for what's then in the form.
pub proof fn trying_an_offer_gets_its_price(
  rates: Rates,
  entry: Entry,
  step: CutStep,
  offer: Offer,
) {
  require entry.parcel() is some(parcel) and find_offers(rates, parcel, step).has(offer)
  claim entry.trimmed(offer.trim.edge, offer.trim.cut) is some(tried)
    and tried.parcel() is some(after)
    and rates.bill(after) == offer.trim.price
}

fn offer_for(trim: Trim, rates: Rates, parcel: Parcel) -> Offer {
  proved require keeps_its_promise(trim, rates.cards(), parcel, :hundredth, rates.bill(parcel))
  claim result.trim == trim
  claim delivers_what_it_says(result, rates, parcel)

  trimmed = parcel.trimmed(trim.edge, trim.cut)
  carrier = rates.cheapest(trimmed).first() else panic("a trim has a price")
  Offer {
    trim,
    side: parcel.box.side(trim.edge),
    saving: rates.bill(parcel).map(bill => bill - trim.price),
    carrier,
    reason: reason(rates.card(carrier), parcel, trimmed),
  }
}

// What the trim changes on this carrier's own quote. It reads on from the carrier's name.
fn reason(card: RateCard, whole: Parcel, trimmed: Parcel) -> Text {
  (some(before), some(after)) =
    (quote(card, whole), quote(card, trimmed)) else return "now takes it"
  (heavier, lighter) = (measure(card, whole).billable, measure(card, trimmed).billable)
  var changes = List<Text>()
  if has(before, :length_fee) and not has(after, :length_fee) {
    changes.push("drops its length fee")
  }

  if has(before, :girth_fee) and not has(after, :girth_fee) { changes.push("drops its girth fee") }
  if lighter < heavier { changes.push("bills {pounds(heavier - lighter)} less") }
  changes.join(" and ")
}

fn has(found: Quote, kind: ChargeKind) -> Bool { found.listed().any(charge => charge.kind == kind) }

// The smallest trim may save pennies just short of one that escapes a fee. This finds the offer at
// which the price falls furthest, unless that's the first or is too slight to mention.
pub fn steepest_later(offers: [Offer]) -> Offer? {
  claim if result is some(offer) {
    any i in 1..offers.size { offers[i] == offer }
  }

  var steepest: Offer? = none, to_beat = max((try offers.first()).saving else 0, notable_drop)
  for i in 1..offers.size {
    drop = offers[i - 1].trim.price - offers[i].trim.price
    if drop > to_beat { (steepest, to_beat) = (offers[i], drop) }
  }

  steepest
}
