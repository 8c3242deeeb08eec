// Works out how to split a parcel that's too heavy for every carrier.
import ./carriers { Carrier }
import ./parcel { Parcel }
import ./rates { Rates, is_lower }
import ./rounding { steps_up }
import ./shrinking { smaller_never_raises_the_bill }
import ./units { Weight }

pub data Split { parts: Int, is_box_too_big: Bool }

pub fn Split.text(self) -> Text {
  how = if @parts == 2 { "in two" } else { "into {@parts} parcels" }
  warning = if @is_box_too_big { " No carrier would take a part in a box this big." } else { "" }
  "It's too heavy for every carrier. Try splitting it {how}.{warning}"
}

// Returns none if some carrier allows the whole weight.
pub fn find_split(rates: Rates, parcel: Parcel) -> Split? {
  claim (result is none) == is_light_enough(rates, parcel, 1)
  claim if result is some(split) { is_right_split(split, rates, parcel) }

  most = rates.cards().map(card => card.max_weight).max() else panic("there are three cards")
  if parcel.weight <= most { return none }
  parts = steps_up(parcel.weight.units, most.units)
  Split { parts, is_box_too_big: is_part_refused(rates, parcel, parts) }
}

// A part goes in the same box, with an even share of the weight that's rounded up to the hundredth.
fn is_part_refused(rates: Rates, parcel: Parcel, parts: Int) -> Bool {
  require parts > 0
  claim result == not can_send_in_parts(rates, parcel, parts)

  part = Parcel { ..parcel, weight: Weight.units(steps_up(parcel.weight.units, parts)) }
  prove every heaviest: Weight {
    if heaviest >= part.weight {
      not is_lower(rates.bill(Parcel { ..parcel, weight: heaviest }), rates.bill(part))
    }
  } by {
    smaller_never_raises_the_bill(rates.cards(), part, Parcel { ..parcel, weight: heaviest })
  }

  rates.bill(part) is none
}

// The parts are light enough for some carrier, and fewer wouldn't be. The seller is warned just
// when no split into that many parts would get them sent in this box.
pub spec fn is_right_split(split: Split, rates: Rates, parcel: Parcel) -> Bool {
  split.parts > 1
    and is_light_enough(rates, parcel, split.parts)
    and not is_light_enough(rates, parcel, split.parts - 1)
    and split.is_box_too_big == not can_send_in_parts(rates, parcel, split.parts)
}

spec fn is_light_enough(rates: Rates, parcel: Parcel, parts: Int) -> Bool {
  any carrier: Carrier {
    parcel.weight.units <= parts * rates.card(carrier).max_weight.units
  }
}

// However the weight is shared out, the heaviest part has at least an even share.
spec fn can_send_in_parts(rates: Rates, parcel: Parcel, parts: Int) -> Bool {
  any heaviest: Weight {
    parcel.weight.units <= parts * heaviest.units
      and rates.bill(Parcel { ..parcel, weight: heaviest }) is not none
  }
}
