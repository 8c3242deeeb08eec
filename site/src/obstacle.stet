// Finds what stands in the way when there's no trim, whether for the bill or for one carrier.
import ./cut_step { CutStep }
import ./parcel { Parcel }
import ./rate_card { RateCard }
import ./trimming { goods_rule_out_trims, step_rules_out_trims }

pub type Obstacle =
  // A trim would help if the box were empty.
  | goods
  // A finer cut would help.
  | step
  // Either an empty box or a finer cut would do.
  | goods_and_step
  // Neither of those would, on its own.
  | neither

pub fn find_obstacle(cards: [RateCard], parcel: Parcel, step: CutStep) -> Obstacle {
  claim (result is :goods | :goods_and_step) == goods_rule_out_trims(cards, parcel, step)
  claim (result is :step | :goods_and_step) == step_rules_out_trims(cards, parcel, step)

  lacks_room = goods_rule_out_trims(cards, parcel, step)
  if step_rules_out_trims(cards, parcel, step) {
    if lacks_room { :goods_and_step } else { :step }
  } else {
    if lacks_room { :goods } else { :neither }
  }
}
