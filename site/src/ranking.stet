// Prices a parcel in each of the seller's boxes, and puts them in order.
import fields
import ./carriers { Carrier }
import ./entry { Entry }
import ./goods { has_room }
import ./measuring { volume }
import ./parcel { Carton, Parcel }
import ./rates { Rates, is_lower }
import ./units { Usd }

pub type Outcome = priced(bill: Usd, carriers: List<Carrier>) | too_small | refused

pub data Candidate { box: Carton, outcome: Outcome }
pub Candidate is fields.Fields

pub fn rank_boxes(rates: Rates, parcel: Parcel, boxes: [Carton]) -> List<Candidate> {
  claim result.size == boxes.size
  claim every box in boxes {
    any listed in result { listed.box == box }
  }

  claim every listed in result {
    boxes.has(listed.box) and has_right_outcome(listed, rates, parcel)
  }

  claim every later in 0..result.size {
    every earlier in 0..later { may_come_before(result[earlier], result[later]) }
  }

  boxes.map(box => candidate(rates, Parcel { ..parcel, box })).sorted_by(sort_key)
}

fn candidate(rates: Rates, repacked: Parcel) -> Candidate {
  outcome: Outcome = if not repacked.holds_goods() {
    :too_small
  } else if rates.bill(repacked) is some(bill) {
    :priced(bill, rates.cheapest(repacked))
  } else {
    :refused
  }

  Candidate { box: repacked.box, outcome }
}

fn sort_key(listed: Candidate) -> (Int, Int, Int, Int, Int) {
  (group, cents) = match listed.outcome {
    :priced(bill, _) => (0, bill.units)
    :too_small => (1, 0)
    :refused => (2, 0)
  }

  (group, cents, volume(listed.box), listed.box.length.units, listed.box.width.units)
}

// The box has its real bill and carriers, or the real reason that it has none.
spec fn has_right_outcome(listed: Candidate, rates: Rates, parcel: Parcel) -> Bool {
  (after, holds) = (Parcel { ..parcel, box: listed.box }, has_room(listed.box, parcel))
  match listed.outcome {
    :priced(bill, carriers) =>
      holds and rates.bill(after) == bill and rates.cheapest(after) == carriers
    :too_small => not holds
    :refused => holds and rates.bill(after) is none
  }
}

spec fn may_come_before(a: Candidate, b: Candidate) -> Bool {
  match (a.outcome, b.outcome) {
    (:priced(first, _), :priced(second, _)) =>
      first < second or (first == second and wins_tie(a.box, b.box))
    (_, :priced(_, _)) | (:refused, :too_small) => false
    else => true
  }
}

spec fn wins_tie(a: Carton, b: Carton) -> Bool {
  if volume(a) != volume(b) { return volume(a) < volume(b) }
  if a.length != b.length { a.length < b.length } else { a.width <= b.width }
}

// No box is called best until it's known what has to go in it.
pub fn best_box(ranked: [Candidate], parcel: Parcel) -> Carton? {
  first = try ranked.first()
  if parcel.goods is not none and first.outcome is :priced(_, _) { first.box } else { none }
}

pub proof fn the_best_box_is_usable(rates: Rates, parcel: Parcel, boxes: [Carton], best: Carton) {
  require best_box(rank_boxes(rates, parcel, boxes), parcel) == best
  claim parcel.goods is not none and boxes.has(best) and has_room(best, parcel)
  claim rates.bill(Parcel { ..parcel, box: best }) is not none
}

// If any of the boxes holds the goods and is taken, one is marked best, and it costs no more.
pub proof fn no_box_beats_the_best(rates: Rates, parcel: Parcel, boxes: [Carton], box: Carton) {
  require parcel.goods is not none and boxes.has(box) and has_room(box, parcel)
  require rates.bill(Parcel { ..parcel, box }) is not none
  claim best_box(rank_boxes(rates, parcel, boxes), parcel) is some(best)
    and not is_lower(
      rates.bill(Parcel { ..parcel, box }),
      rates.bill(Parcel { ..parcel, box: best }),
    )
}

pub proof fn using_a_kept_box_gets_its_price(
  rates: Rates,
  entry: Entry,
  boxes: [Carton],
  listed: Candidate,
) {
  require entry.parcel() is some(parcel) and rank_boxes(rates, parcel, boxes).has(listed)
  claim if listed.outcome is :priced(bill, _) {
    entry.with_box(listed.box).parcel() is some(after) and rates.bill(after) == bill
  }
}
