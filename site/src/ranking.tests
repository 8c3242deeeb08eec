import ./helpers { holding, sized }

fn in_order(parcel: Parcel, boxes: [Carton]) -> List<Carton> {
  rank_boxes(Rates {}, parcel, boxes).map(listed => listed.box)
}

test "ties go to the smaller volume, the shorter longest side and then the shorter middle side" {
  // At 30 pounds these all cost the same, and the middle three have the same volume.
  boxes = [
    Carton(20, 2, 2), Carton(6, 6, 4), Carton(12, 4, 3), Carton(12, 6, 2), Carton(5.5, 5.5, 5),
  ]
  expect in_order(sized(9, 9, 9, weight: 30), boxes.reversed()) == boxes
}

test "a cheaper box comes before a smaller one" {
  boxes = [Carton(6, 6, 6), Carton(30, 1, 1)]
  expect in_order(sized(9, 9, 9), boxes.reversed()) == boxes
}

test "a box that's both too small and refused is called too small, and is never best" {
  parcel = holding(sized(9, 9, 9), 5, 5, 5)
  ranked = rank_boxes(Rates {}, parcel, [Carton(110, 5, 5), Carton(999, 999, 4)])
  expect ranked.map(listed => listed.outcome) == [:too_small, :refused]
  expect best_box(ranked, parcel) is none and best_box([], parcel) is none
}

test "no box is best until there are goods" {
  (empty, box) = (sized(9, 9, 9), Carton(5, 5, 5))
  full = holding(empty, 5, 5, 5)
  expect best_box(rank_boxes(Rates {}, empty, [box]), empty) is none
  expect best_box(rank_boxes(Rates {}, full, [box]), full) == box
}
