// Finds how little can be cut from one side of a box to make it cheaper, while it still holds
// the goods. Only cuts that are a whole number of the seller's steps count.
import ./cut_step { CutStep }
import ./parcel { Edge, Parcel }
import ./rate_card { RateCard }
import ./rates { is_lower, lowest_price }
import ./shrinking { deeper_cut_never_costs_more }
import ./units { Inches, Usd }

// How far past the smallest trim the page looks for better ones.
pub const look_ahead: Inches = 3

// `price` is the lowest price once the cut has been made.
pub data Trim { edge: Edge, cut: Inches, price: Usd }

// The smallest trim, and then each deeper one nearby that beats all of those before it.
pub fn price_drops(cards: [RateCard], parcel: Parcel, step: CutStep) -> List<Trim> {
  spec bill = lowest_price(cards, parcel)
  claim terminates
  claim result.first() == smallest_trim(cards, parcel, step, bill)
  claim every trim in result { keeps_its_promise(trim, cards, parcel, step, bill) }
  claim every trim in result { is_on_the_best_side(trim, cards, parcel) }
  claim every trim in result { trim.cut <= result[0].cut + look_ahead }
  claim each_is_deeper_and_cheaper(result)
  claim every edge: Edge { none_is_left_out(result, cards, parcel, step, edge) }

  first = smallest_trim(cards, parcel, step, lowest_price(cards, parcel)) else return []
  var drops: List<Trim> = [first], to_beat = first.price
  while smallest_trim(cards, parcel, step, to_beat) is some(next)
      and next.cut <= first.cut + look_ahead {
    spec last = drops[drops.size - 1]

    invariant drops.first() == first
    invariant last.price == to_beat
    invariant every trim in drops { keeps_its_promise(trim, cards, parcel, step, bill) }
    invariant every trim in drops { is_on_the_best_side(trim, cards, parcel) }
    invariant every trim in drops { trim.cut <= first.cut + look_ahead }
    invariant each_is_deeper_and_cheaper(drops)

    // A cut that beats the last drop is deeper, and any other that helps has been matched.
    invariant every edge: Edge {
      every cut: Inches {
        if gets_below(to_beat, cards, parcel, step, edge, cut) {
          cut > last.cut
        } else if gets_below(bill, cards, parcel, step, edge, cut) {
          is_matched(drops, cards, parcel, step, edge, cut)
        }
      }
    }

    decreases to_beat.units

    drops.push(next)
    to_beat = next.price
  }

  drops
}

// Any side that could spare the same cut would cost more, or would cost the same and be no longer.
spec fn is_on_the_best_side(trim: Trim, cards: [RateCard], parcel: Parcel) -> Bool {
  every edge: Edge {
    if 0 < trim.cut < parcel.box.side(edge) and parcel.trimmed(edge, trim.cut).holds_goods() {
      there = lowest_price(cards, parcel.trimmed(edge, trim.cut))
      is_lower(trim.price, there)
        or (there == trim.price and parcel.box.side(edge) <= parcel.box.side(trim.edge))
    }
  }
}

spec fn each_is_deeper_and_cheaper(drops: [Trim]) -> Bool {
  every i in 1..drops.size {
    drops[i].cut > drops[i - 1].cut and drops[i].price < drops[i - 1].price
  }
}

// Any cut within reach that lowers the bill is listed, or does no better than one that is.
spec fn none_is_left_out(
  drops: [Trim],
  cards: [RateCard],
  parcel: Parcel,
  step: CutStep,
  edge: Edge,
) -> Bool {
  every cut: Inches {
    if gets_below(lowest_price(cards, parcel), cards, parcel, step, edge, cut) {
      drops.first() is some(first)
        and (cut > first.cut + look_ahead or is_matched(drops, cards, parcel, step, edge, cut))
    }
  }
}

// One of the drops is no deeper than this cut, and no dearer.
spec fn is_matched(
  drops: [Trim],
  cards: [RateCard],
  parcel: Parcel,
  step: CutStep,
  edge: Edge,
  cut: Inches,
) -> Bool {
  any trim in drops {
    trim.cut <= cut and not gets_below(trim.price, cards, parcel, step, edge, cut)
  }
}

// The cut is a whole number of steps. It leaves a box that holds the goods, and whose lowest price
// is below `to_beat`.
spec fn gets_below(
  to_beat: Usd?,
  cards: [RateCard],
  parcel: Parcel,
  step: CutStep,
  edge: Edge,
  cut: Inches,
) -> Bool {
  0 < cut < parcel.box.side(edge)
    and step.allows(cut)
    and parcel.trimmed(edge, cut).holds_goods()
    and is_lower(lowest_price(cards, parcel.trimmed(edge, cut)), to_beat)
}

// The smallest cut to any one side that gets a price below `to_beat`. If that's none, any price
// will do. Of two equal cuts, it takes the one that saves more.
pub fn smallest_trim(cards: [RateCard], parcel: Parcel, step: CutStep, to_beat: Usd?) -> Trim? {
  claim if result is some(trim) { keeps_its_promise(trim, cards, parcel, step, to_beat) }
  claim if result is some(trim) { is_on_the_best_side(trim, cards, parcel) }
  claim every edge: Edge { none_is_better(result, cards, parcel, step, edge, to_beat) }

  by_length = trim_edge(cards, parcel, step, :length, to_beat)
  by_width = trim_edge(cards, parcel, step, :width, to_beat)
  by_height = trim_edge(cards, parcel, step, :height, to_beat)
  better(better(by_length, by_width), by_height)
}

// Some trim would help if the box were empty, and none does with the goods in it.
pub fn goods_rule_out_trims(cards: [RateCard], parcel: Parcel, step: CutStep) -> Bool {
  bill = lowest_price(cards, parcel)
  parcel.goods is not none
    and smallest_trim(cards, parcel, step, bill) is none
    and smallest_trim(cards, Parcel { ..parcel, goods: none }, step, bill) is not none
}

// No whole number of steps helps, though some other cut would.
pub fn step_rules_out_trims(cards: [RateCard], parcel: Parcel, step: CutStep) -> Bool {
  claim result
    == (some_cut_helps(cards, parcel, :hundredth) and not some_cut_helps(cards, parcel, step))

  bill = lowest_price(cards, parcel)
  step is not :hundredth
    and smallest_trim(cards, parcel, step, bill) is none
    and smallest_trim(cards, parcel, :hundredth, bill) is not none
}

spec fn some_cut_helps(cards: [RateCard], parcel: Parcel, step: CutStep) -> Bool {
  any edge: Edge {
    any cut: Inches {
      gets_below(lowest_price(cards, parcel), cards, parcel, step, edge, cut)
    }
  }
}

// The trim is a whole number of steps. It leaves a box that holds the goods, and whose price really
// is the lower one that it gives.
pub spec fn keeps_its_promise(
  trim: Trim,
  cards: [RateCard],
  parcel: Parcel,
  step: CutStep,
  to_beat: Usd?,
) -> Bool {
  0 < trim.cut < parcel.box.side(trim.edge)
    and step.allows(trim.cut)
    and parcel.trimmed(trim.edge, trim.cut).holds_goods()
    and lowest_price(cards, parcel.trimmed(trim.edge, trim.cut)) == trim.price
    and is_lower(trim.price, to_beat)
}

// If any cut to this edge would help, then a trim was found, and it's no larger. If the two are
// equal, it's no dearer.
spec fn none_is_better(
  found: Trim?,
  cards: [RateCard],
  parcel: Parcel,
  step: CutStep,
  edge: Edge,
  to_beat: Usd?,
) -> Bool {
  every cut: Inches {
    if gets_below(to_beat, cards, parcel, step, edge, cut) {
      found is some(trim)
        and trim.cut <= cut
        and (trim.cut < cut or not gets_below(trim.price, cards, parcel, step, edge, cut))
    }
  }
}

fn better(first: Trim?, second: Trim?) -> Trim? {
  a = first else return second
  b = second else return first
  if b.cut < a.cut or (b.cut == a.cut and b.price < a.price) { b } else { a }
}

// The least cut that's enough is rounded up to the step. If that takes the whole side, or leaves no
// room for the goods, so would any deeper cut.
fn trim_edge(cards: [RateCard], parcel: Parcel, step: CutStep, edge: Edge, to_beat: Usd?) -> Trim? {
  claim if result is some(trim) { keeps_its_promise(trim, cards, parcel, step, to_beat) }
  claim if result is some(trim) { trim.edge == edge }
  claim none_is_better(result, cards, parcel, step, edge, to_beat)

  // This halves the gap between a cut that's too small and one that's enough.
  side = parcel.box.side(edge)
  var too_small: Inches = 0, enough: Inches = side
  while enough - too_small > 0.01 {
    invariant 0 <= too_small < enough <= side
    invariant too_small == 0
      or not is_lower(lowest_price(cards, parcel.trimmed(edge, too_small)), to_beat)
    invariant enough == side or is_lower(lowest_price(cards, parcel.trimmed(edge, enough)), to_beat)

    cut = Inches.units((too_small + enough).units / 2)
    if is_lower(lowest_price(cards, parcel.trimmed(edge, cut)), to_beat) {
      enough = cut
    } else {
      too_small = cut
    }
  }

  // Since `too_small` doesn't help, no shallower cut can.
  prove every cut: Inches {
    if 0 < cut <= too_small {
      not is_lower(lowest_price(cards, parcel.trimmed(edge, cut)), to_beat)
    }
  } by {
    deeper_cut_never_costs_more(cards, parcel, edge, cut, too_small)
  }

  rounded = step.round_up(enough)
  if rounded >= side { return none }
  trimmed = parcel.trimmed(edge, rounded)
  if not trimmed.holds_goods() { return none }

  // Since `enough` helps, so does the rounded cut.
  proof deeper_cut_never_costs_more(cards, parcel, edge, enough, rounded)
  price = lowest_price(cards, trimmed) else panic("a deeper cut is never refused")
  Trim { edge, cut: rounded, price }
}
