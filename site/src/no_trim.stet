// Says why no trim to one side lowers the bill, and what would.
import ./cut_step { CutStep }
import ./goods { has_room }
import ./measuring { measure }
import ./parcel { Carton, Parcel }
import ./rates { Rates, is_lower }
import ./shrinking { smaller_never_raises_the_bill }
import ./splitting { Split, find_split, is_right_split }
import ./trimming { goods_rule_out_trims, smallest_trim, step_rules_out_trims }

pub type NoTrim =
  | too_heavy(Split)
  | too_small
  | needs_finer_step(for_goods: Bool)
  | no_room(can_shrink: Bool)
  | fits_if_smaller
  | goods_never_fit
  | never_fits
  | cheaper_if_smaller
  | snug_enough
  | paying_for_weight
  | at_lowest_price

const no_room_text = "Every trim that would help leaves too little room for your goods."

pub fn NoTrim.text(self) -> Text {
  match self {
    :too_heavy(split) => split.text()
    :too_small => "The box is already too small, so there's nothing to trim."
    :needs_finer_step(false) => "No cut in these steps helps, but a finer one would."
    :needs_finer_step(true) => "{no_room_text} A finer step would allow one."
    :no_room(false) => no_room_text
    :no_room(true) => "{no_room_text} It has to shrink on more than one side."
    :fits_if_smaller => "It has to shrink on more than one side to fit."
    :goods_never_fit => "No carrier takes any box that holds your goods."
    :never_fits => "No carrier takes this weight in a box of any size."
    :cheaper_if_smaller => "It has to shrink on more than one side to cost less."
    :snug_enough => "No box that holds your goods costs less."
    :paying_for_weight => "You're already paying for its actual weight, and not for air."
    :at_lowest_price => "No cut to a single side gets below this price."
  }
}

const smallest_box = Carton { length: 0.01, width: 0.01, height: 0.01 }

// The smallest box that holds the goods, if there is one.
fn least_box(parcel: Parcel) -> Carton? { (parcel.goods else return smallest_box).snug_box() }

// This is for a parcel that has no offers at this step. Unless it would have at a finer one, any
// shrinking has to be on more than one side.
pub fn why_none(rates: Rates, parcel: Parcel, step: CutStep) -> NoTrim {
  claim if result is :too_heavy(split) { is_right_split(split, rates, parcel) }

  // A seller is told to shrink the box only if that can work, and otherwise no box that holds the
  // goods would do better.
  claim if result is :fits_if_smaller
      | :cheaper_if_smaller
      | :no_room(true)
      | :needs_finer_step(_) {
    least_box(parcel) is some(box) and has_room(box, parcel) and does_better(box, rates, parcel)
  } else if result is not :too_small {
    every box: Carton {
      not (has_room(box, parcel) and does_better(box, rates, parcel))
    }
  }

  // The reasons that don't speak of the goods would hold without them.
  claim if result is :too_heavy(_) | :never_fits | :paying_for_weight | :at_lowest_price {
    every box: Carton { not does_better(box, rates, parcel) }
  }

  // The goods are blamed just when they're the cause.
  claim if result is not :too_heavy(_) {
    (result is :too_small) == not has_room(parcel.box, parcel)
  }

  claim if result is not :too_heavy(_) | :too_small {
    (result is :no_room(_) | :needs_finer_step(true))
      == goods_rule_out_trims(rates.cards(), parcel, step)
  }

  // So is the step, and nobody is told to shrink several sides when a finer cut to one would do.
  claim (result is :needs_finer_step(_)) == step_rules_out_trims(rates.cards(), parcel, step)

  // Only a parcel that's refused is spoken of as one. The reasons about room and the step suit
  // either kind.
  claim if result is not :too_small | :no_room(_) | :needs_finer_step(_) {
    (result is :too_heavy(_) | :fits_if_smaller | :goods_never_fit | :never_fits)
      == (rates.bill(parcel) is none)
  }

  if find_split(rates, parcel) is some(split) { return :too_heavy(split) }
  if not parcel.holds_goods() { return :too_small }

  least = Parcel { ..parcel, box: least_box(parcel) else panic("goods that fit have a snug box") }
  prove every box: Carton {
    if has_room(box, parcel) { not does_better(box, rates, least) }
  } by {
    smaller_never_raises_the_bill(rates.cards(), least, Parcel { ..parcel, box })
  }

  bill = rates.bill(parcel)
  can_shrink = is_lower(rates.bill(least), bill)
  lacks_room = goods_rule_out_trims(rates.cards(), parcel, step)
  if step_rules_out_trims(rates.cards(), parcel, step) {
    // The finer cut leaves a box that does better, so the least box does too.
    prove smallest_trim(rates.cards(), parcel, :hundredth, bill) is some(finer)
      and has_room(parcel.trimmed(finer.edge, finer.cut).box, parcel)
      and does_better(parcel.trimmed(finer.edge, finer.cut).box, rates, parcel)
    return :needs_finer_step(lacks_room)
  }

  if lacks_room { return :no_room(can_shrink) }
  if can_shrink {
    return if bill is none { :fits_if_smaller } else { :cheaper_if_smaller }
  }

  smallest = Parcel { ..parcel, box: smallest_box }
  prove every box: Carton { not does_better(box, rates, smallest) } by {
    smaller_never_raises_the_bill(rates.cards(), smallest, Parcel { ..parcel, box })
  }

  // If a smaller box would still do better, it's one that the goods don't fit in.
  size_matters = is_lower(rates.bill(smallest), bill)
  if bill is none {
    return if size_matters { :goods_never_fit } else { :never_fits }
  }

  if size_matters { return :snug_enough }

  carrier = rates.cheapest(parcel).first() else panic("a bill has a carrier")
  if measure(rates.card(carrier), parcel).size_weight <= parcel.weight {
    :paying_for_weight
  } else {
    :at_lowest_price
  }
}

spec fn does_better(box: Carton, rates: Rates, parcel: Parcel) -> Bool {
  is_lower(rates.bill(Parcel { ..parcel, box }), rates.bill(parcel))
}
