// Proves that a smaller box never costs more, whatever is on the rate card. That keeps a seller
// from being punished for cutting too much, and lets trimming.stet search by halving.
import ./measuring { accepts, measure, rounded_box, volume }
import ./parcel { Carton, Edge, Parcel }
import ./pricing { price }
import ./rate_card { RateCard, SideStep }
import ./rates { is_lower, lowest_price }
import ./stated_price { stated_cents }
import ./units { Inches }

spec fn is_no_larger(small: Carton, large: Carton) -> Bool {
  small.length <= large.length and small.width <= large.width and small.height <= large.height
}

pub spec fn is_within(small: Parcel, large: Parcel) -> Bool {
  is_no_larger(small.box, large.box) and small.weight <= large.weight and small.zone == large.zone
}

pub proof fn smaller_never_costs_more(card: RateCard, small: Parcel, large: Parcel) {
  require is_within(small, large)
  claim not is_lower(price(card, large), price(card, small))

  rounding_keeps_the_fit(small.box, large.box, card.side_step)
  smaller_is_billed_less(card, small, large)

  // So the smaller parcel is still accepted, and its stated price is no higher.
  prove if accepts(card, large) { accepts(card, small) }
  prove stated_cents(card, small.zone, measure(card, small))
    <= stated_cents(card, small.zone, measure(card, large))
}

pub proof fn deeper_cut_never_costs_more(
  cards: [RateCard],
  parcel: Parcel,
  edge: Edge,
  shallow: Inches,
  deep: Inches,
) {
  require 0 <= shallow <= deep < parcel.box.side(edge)

  spec (large, small) = (parcel.trimmed(edge, shallow), parcel.trimmed(edge, deep))
  claim not is_lower(lowest_price(cards, large), lowest_price(cards, small))

  smaller_never_raises_the_bill(cards, small, large)
}

pub proof fn smaller_never_raises_the_bill(cards: [RateCard], small: Parcel, large: Parcel) {
  require is_within(small, large)
  claim not is_lower(lowest_price(cards, large), lowest_price(cards, small))

  prove every card in cards { not is_lower(price(card, large), price(card, small)) } by {
    smaller_never_costs_more(card, small, large)
  }
}

proof fn rounding_keeps_the_fit(small: Carton, large: Carton, step: SideStep) {
  require is_no_larger(small, large)
  claim is_no_larger(rounded_box(small, step), rounded_box(large, step))
}

proof fn smaller_has_less_volume(small: Carton, large: Carton) {
  require is_no_larger(small, large)
  claim volume(small) <= volume(large)
}

proof fn smaller_is_billed_less(card: RateCard, small: Parcel, large: Parcel) {
  require is_within(small, large)
  claim measure(card, small).billable <= measure(card, large).billable

  // The rounded boxes still fit one inside the other, and it's their volumes that are weighed.
  rounding_keeps_the_fit(small.box, large.box, card.side_step)
  smaller_has_less_volume(measure(card, small).box, measure(card, large).box)
}
