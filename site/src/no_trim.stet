// Says why no trim to one side lowers the bill, and what would.
import ./carriers { Carrier }
import ./measuring { measure }
import ./parcel { Carton, Parcel }
import ./rates { Rates, is_lower }
import ./rounding { steps_up }
import ./shrinking { smaller_never_raises_the_bill }

pub type NoTrim =
  | too_heavy(parts: Int)
  | fits_if_smaller
  | never_fits
  | cheaper_if_smaller
  | paying_for_weight
  | at_lowest_price

pub fn NoTrim.text(self) -> Text {
  match self {
    :too_heavy(2) => "It's too heavy for every carrier. Try splitting it in two."
    :too_heavy(parts) => "It's too heavy for every carrier. Try splitting it into {parts} parcels."
    :fits_if_smaller => "It has to shrink on more than one side to fit."
    :never_fits => "No carrier takes this weight in a box of any size."
    :cheaper_if_smaller => "It has to shrink on more than one side to cost less."
    :paying_for_weight => "You're already paying for its actual weight, and not for air."
    :at_lowest_price => "No cut to a single side gets below this price."
  }
}

const smallest_box = Carton { length: 0.01, width: 0.01, height: 0.01 }

// This is for a parcel that has no offers, so any shrinking has to be on more than one side.
pub fn why_none(rates: Rates, parcel: Parcel) -> NoTrim {
  // The parts are light enough for some carrier, and fewer wouldn't be.
  claim if result is :too_heavy(parts) {
    parts > 1
      and is_light_enough(rates, parcel, parts)
      and not is_light_enough(rates, parcel, parts - 1)
  }

  // A seller is told to shrink the box only if that can work, and otherwise no box would do better.
  claim if result is :fits_if_smaller | :cheaper_if_smaller {
    does_better(smallest_box, rates, parcel)
  } else {
    every box: Carton { not does_better(box, rates, parcel) }
  }

  // Only a parcel that's refused is spoken of as one.
  claim (result is :too_heavy(_) | :fits_if_smaller | :never_fits) == (rates.bill(parcel) is none)

  smallest = Parcel { ..parcel, box: smallest_box }
  prove every box: Carton { not does_better(box, rates, smallest) } by {
    smaller_never_raises_the_bill(rates.cards(), smallest, Parcel { ..parcel, box })
  }

  most = rates.cards().map(card => card.max_weight).max() else panic("there are three cards")
  if parcel.weight > most { return :too_heavy(steps_up(parcel.weight.units, most.units)) }

  size_matters = is_lower(rates.bill(smallest), rates.bill(parcel))
  if rates.bill(parcel) is none {
    return if size_matters { :fits_if_smaller } else { :never_fits }
  }

  if size_matters { return :cheaper_if_smaller }
  carrier = rates.cheapest(parcel).first() else panic("a bill has a carrier")
  if measure(rates.card(carrier), parcel).size_weight <= parcel.weight {
    :paying_for_weight
  } else {
    :at_lowest_price
  }
}

spec fn is_light_enough(rates: Rates, parcel: Parcel, parts: Int) -> Bool {
  any carrier: Carrier {
    parcel.weight.units <= parts * rates.card(carrier).max_weight.units
  }
}

spec fn does_better(box: Carton, rates: Rates, parcel: Parcel) -> Bool {
  is_lower(rates.bill(Parcel { ..parcel, box }), rates.bill(parcel))
}
