// Says why no trim to one side lowers the bill, and what would.
import ./cut_step { CutStep }
import ./goods { has_room }
import ./measuring { measure }
import ./obstacle { find_obstacle }
import ./parcel { Parcel }
import ./rates { Rates }
import ./smaller_box {
  a_finer_cut_makes_a_smaller_box, least_box_helps, no_box_helps, no_roomy_box_helps,
  try_smaller_boxes,
}
import ./splitting { Split, find_split, is_right_split }
import ./trimming { goods_rule_out_trims, step_rules_out_trims }

pub type NoTrim =
  | too_heavy(Split)
  | too_small
  | needs_finer_step
  | room_only_for_finer_step
  | room_only_on_several_sides
  | no_room
  | fits_if_smaller
  | cheaper_if_smaller
  | goods_never_fit
  | snug_enough
  | never_fits
  | paying_for_weight
  | at_lowest_price

const no_room_text = "Every trim that would help leaves too little room for your goods."

pub fn NoTrim.text(self) -> Text {
  match self {
    :too_heavy(split) => split.text()
    :too_small => "The box is already too small, so there's nothing to trim."
    :needs_finer_step => "No cut in these steps helps, but a finer one would."
    :room_only_for_finer_step => "{no_room_text} A finer step would allow one."
    :room_only_on_several_sides => "{no_room_text} It has to shrink on more than one side."
    :no_room => no_room_text
    :fits_if_smaller => "It has to shrink on more than one side to fit."
    :cheaper_if_smaller => "It has to shrink on more than one side to cost less."
    :goods_never_fit => "No carrier takes any box that holds your goods."
    :snug_enough => "No box that holds your goods costs less."
    :never_fits => "No carrier takes this weight in a box of any size."
    :paying_for_weight => "You're already paying for its actual weight, and not for air."
    :at_lowest_price => "No cut to a single side gets below this price."
  }
}

// This is for a parcel that has no offers at this step. Unless it would have at a finer one, any
// shrinking has to be on more than one side.
pub fn why_none(rates: Rates, parcel: Parcel, step: CutStep) -> NoTrim {
  claim is_real_reason(result, rates, parcel, step)

  proof a_finer_cut_makes_a_smaller_box(rates, parcel, step)

  if find_split(rates, parcel) is some(split) { return :too_heavy(split) }
  if not parcel.holds_goods() { return :too_small }

  is_refused = rates.bill(parcel) is none
  match (find_obstacle(rates.cards(), parcel, step), try_smaller_boxes(rates, parcel)) {
    (:step, _) => :needs_finer_step
    (:goods_and_step, _) => :room_only_for_finer_step
    (:goods, :helps) => :room_only_on_several_sides
    (:goods, _) => :no_room
    (:neither, :helps) if is_refused => :fits_if_smaller
    (:neither, :helps) => :cheaper_if_smaller
    (:neither, :helps_only_without_goods) if is_refused => :goods_never_fit
    (:neither, :helps_only_without_goods) => :snug_enough
    (:neither, :never_helps) if is_refused => :never_fits
    (:neither, :never_helps) if is_billed_by_weight(rates, parcel) => :paying_for_weight
    (:neither, :never_helps) => :at_lowest_price
  }
}

fn is_billed_by_weight(rates: Rates, parcel: Parcel) -> Bool {
  carrier = rates.cheapest(parcel).first() else panic("a bill has a carrier")
  measure(rates.card(carrier), parcel).size_weight <= parcel.weight
}

// What has to be so for each reason to be given. Each says that the goods or the step are the cause
// or that they aren't, so they're blamed just when they should be.
spec fn is_real_reason(reason: NoTrim, rates: Rates, parcel: Parcel, step: CutStep) -> Bool {
  is_refused = rates.bill(parcel) is none
  holds = has_room(parcel.box, parcel)
  by_goods = goods_rule_out_trims(rates.cards(), parcel, step)
  by_step = step_rules_out_trims(rates.cards(), parcel, step)
  by_neither = holds and not by_goods and not by_step
  can_shrink = least_box_helps(rates, parcel)
  cannot_shrink = no_roomy_box_helps(rates, parcel)
  is_size_no_help = no_box_helps(rates, parcel)

  match reason {
    :too_heavy(split) =>
      is_right_split(split, rates, parcel) and not by_step and is_size_no_help and is_refused
    :too_small => not holds and not by_step
    :needs_finer_step => holds and by_step and not by_goods and can_shrink
    :room_only_for_finer_step => holds and by_step and by_goods and can_shrink
    :room_only_on_several_sides => holds and by_goods and not by_step and can_shrink
    :no_room => holds and by_goods and not by_step and cannot_shrink
    :fits_if_smaller => by_neither and can_shrink and is_refused
    :cheaper_if_smaller => by_neither and can_shrink and not is_refused
    :goods_never_fit => by_neither and cannot_shrink and not is_size_no_help and is_refused
    :snug_enough => by_neither and cannot_shrink and not is_size_no_help and not is_refused
    :never_fits => by_neither and is_size_no_help and is_refused
    :paying_for_weight | :at_lowest_price => by_neither and is_size_no_help and not is_refused
  }
}
