// Says why no trim to one side lowers the bill, and what would.
import ./carriers { Carrier }
import ./measuring { measure }
import ./parcel { Carton, Parcel }
import ./rates { Rates, is_lower }

pub type NoTrim = too_heavy(parts: Int) | fits_if_smaller | paying_for_weight | at_lowest_price

pub fn NoTrim.text(self) -> Text {
  match self {
    :too_heavy(2) => "It's too heavy for every carrier. Try splitting it in two."
    :too_heavy(parts) => "It's too heavy for every carrier. Try splitting it into {parts} parcels."
    :fits_if_smaller => "It has to shrink on more than one side to fit."
    :paying_for_weight => "You're already paying for its actual weight, and not for air."
    :at_lowest_price => "No cut to a single side gets below this price."
  }
}

const smallest_box = Carton { length: 0.01, width: 0.01, height: 0.01 }

pub fn why_none(rates: Rates, parcel: Parcel) -> NoTrim {
  // The parts are light enough for some carrier, and fewer wouldn't be.
  claim if result is :too_heavy(parts) {
    parts > 1
      and is_light_enough(rates, parcel, parts)
      and not is_light_enough(rates, parcel, parts - 1)
  }

  // A seller is told to shrink the box only if that can work, and otherwise no box would do better.
  claim if result is :fits_if_smaller {
    does_better(smallest_box, rates, parcel)
  } else {
    every box: Carton { not does_better(box, rates, parcel) }
  }

  if rates.cards().all(card => parcel.weight > card.max_weight) { return :too_heavy(2) }
  carrier = rates.cheapest(parcel).first() else return :fits_if_smaller
  if measure(rates.card(carrier), parcel).size_weight <= parcel.weight {
    :paying_for_weight
  } else {
    :at_lowest_price
  }
}

spec fn is_light_enough(rates: Rates, parcel: Parcel, parts: Int) -> Bool {
  any carrier: Carrier {
    parcel.weight.units <= parts * rates.card(carrier).max_weight.units
  }
}

spec fn does_better(box: Carton, rates: Rates, parcel: Parcel) -> Bool {
  is_lower(rates.bill(Parcel { ..parcel, box }), rates.bill(parcel))
}
