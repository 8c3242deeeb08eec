// Asks whether any smaller box would lower the bill, however many of its sides had to shrink.
import ./cut_step { CutStep }
import ./goods { has_room }
import ./parcel { Carton, Parcel }
import ./rates { Rates, is_lower }
import ./shrinking { smaller_never_raises_the_bill }
import ./trimming { smallest_trim, step_rules_out_trims }

pub type SmallerBox = helps | helps_only_without_goods | never_helps

const smallest_box = Carton { length: 0.01, width: 0.01, height: 0.01 }

// The smallest box that holds the goods, if there is one.
fn least_box(parcel: Parcel) -> Carton? { (parcel.goods else return smallest_box).snug_box() }

// A smaller box never costs more, so there are just two to try.
pub fn try_smaller_boxes(rates: Rates, parcel: Parcel) -> SmallerBox {
  require parcel.holds_goods()
  claim if result is :helps {
    least_box_helps(rates, parcel)
  } else {
    no_roomy_box_helps(rates, parcel)
  }

  claim (result is :never_helps) == no_box_helps(rates, parcel)

  proof no_roomy_box_beats_the_least(rates, parcel)
  proof no_box_beats_the_smallest(rates, parcel)

  bill = rates.bill(parcel)
  least = least_box(parcel) else panic("goods that fit have a snug box")
  if is_lower(rates.bill(Parcel { ..parcel, box: least }), bill) { return :helps }
  if is_lower(rates.bill(Parcel { ..parcel, box: smallest_box }), bill) {
    :helps_only_without_goods
  } else {
    :never_helps
  }
}

pub spec fn least_box_helps(rates: Rates, parcel: Parcel) -> Bool {
  least_box(parcel) is some(box) and has_room(box, parcel) and does_better(box, rates, parcel)
}

// A roomy box is one that holds the goods.
pub spec fn no_roomy_box_helps(rates: Rates, parcel: Parcel) -> Bool {
  every box: Carton {
    not (has_room(box, parcel) and does_better(box, rates, parcel))
  }
}

pub spec fn no_box_helps(rates: Rates, parcel: Parcel) -> Bool {
  every box: Carton { not does_better(box, rates, parcel) }
}

spec fn does_better(box: Carton, rates: Rates, parcel: Parcel) -> Bool {
  is_lower(rates.bill(Parcel { ..parcel, box }), rates.bill(parcel))
}

proof fn no_roomy_box_beats_the_least(rates: Rates, parcel: Parcel) {
  require parcel.holds_goods()
  claim least_box(parcel) is some(box) and no_roomy_box_helps(rates, Parcel { ..parcel, box })

  if least_box(parcel) is some(least_size) {
    spec least = Parcel { ..parcel, box: least_size }
    prove every box: Carton {
      if has_room(box, parcel) { not does_better(box, rates, least) }
    } by {
      smaller_never_raises_the_bill(rates.cards(), least, Parcel { ..parcel, box })
    }
  }
}

proof fn no_box_beats_the_smallest(rates: Rates, parcel: Parcel) {
  spec smallest = Parcel { ..parcel, box: smallest_box }
  claim no_box_helps(rates, smallest)

  prove every box: Carton { not does_better(box, rates, smallest) } by {
    smaller_never_raises_the_bill(rates.cards(), smallest, Parcel { ..parcel, box })
  }
}

// A finer cut that helps leaves a roomy box that does better.
pub proof fn a_finer_cut_makes_a_smaller_box(rates: Rates, parcel: Parcel, step: CutStep) {
  spec needs_finer_step = step_rules_out_trims(rates.cards(), parcel, step)
  claim if needs_finer_step { not no_roomy_box_helps(rates, parcel) }

  if needs_finer_step {
    prove smallest_trim(rates.cards(), parcel, :hundredth, rates.bill(parcel)) is some(finer)
      and has_room(parcel.trimmed(finer.edge, finer.cut).box, parcel)
      and does_better(parcel.trimmed(finer.edge, finer.cut).box, rates, parcel)
  }
}
