import ./helpers { holding, sized }

test "there's a reason when no trim helps" {
  expect why_none(Rates {}, sized(9, 9, 9, weight: 151)).text().contains("too heavy")
  expect why_none(Rates {}, sized(200, 200, 9, weight: 150)).text().contains("more than one side")
  expect why_none(Rates {}, sized(9, 9, 9, weight: 30)).text().contains("actual weight")
  expect why_none(Rates {}, sized(3, 3, 3, weight: 0.1)).text().contains("No cut")
}

expect why_none(Rates {}, sized(9, 9, 9, weight: 300)) == :too_heavy(2)
expect why_none(Rates {}, sized(9, 9, 9, weight: 300.01)) == :too_heavy(3)

test "the goods are given as the reason only where they are one" {
  cases: List<(Parcel, NoTrim)> = [
    (holding(sized(23, 23, 0.5, weight: 2, zone: :remote), 22, 22, 0.5), :cheaper_if_smaller),
    (holding(sized(23, 23, 0.5, weight: 2, zone: :remote), 22.01, 22, 0.5), :snug_enough),
    (holding(sized(200, 200, 9), 20, 20, 9), :fits_if_smaller),
    (holding(sized(200, 200, 9), 109, 20, 9), :goods_never_fit),
    (holding(sized(9, 9, 9, weight: 30), 9, 9, 9), :paying_for_weight),
    (holding(sized(9, 9, 9, weight: 151), 10, 9, 9), :too_heavy(2)),
    (holding(sized(999, 999, 999), 999, 999, 999, padding: 12), :too_small),
  ]

  for (parcel, reason) in cases { expect why_none(Rates {}, parcel) == reason }
}
