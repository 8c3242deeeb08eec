import ./helpers { sized }

test "there's a reason when no trim helps" {
  expect why_none(Rates {}, sized(9, 9, 9, weight: 151)).text().contains("too heavy")
  expect why_none(Rates {}, sized(200, 200, 9, weight: 150)).text().contains("more than one side")
  expect why_none(Rates {}, sized(9, 9, 9, weight: 30)).text().contains("actual weight")
  expect why_none(Rates {}, sized(3, 3, 3, weight: 0.1)).text().contains("No cut")
}

expect why_none(Rates {}, sized(9, 9, 9, weight: 300)) == :too_heavy(2)
expect why_none(Rates {}, sized(9, 9, 9, weight: 300.01)) == :too_heavy(3)
