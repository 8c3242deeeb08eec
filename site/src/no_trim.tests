import ./helpers { holding, jackrabbit, lamp, magpie, sized, tortoise }
import ./rate_card { RateCard }

test "there's a reason when no trim helps" {
  expect why_none(Rates {}, sized(9, 9, 9, weight: 151), :hundredth).text().contains("too heavy")
  expect why_none(Rates {}, sized(200, 200, 9, weight: 150), :hundredth)
    .text()
    .contains("more than one side")
  expect why_none(Rates {}, sized(9, 9, 9, weight: 30), :hundredth).text().contains("actual weight")
  expect why_none(Rates {}, sized(3, 3, 3, weight: 0.1), :hundredth).text().contains("No cut")
}

expect why_none(Rates {}, sized(9, 9, 9, weight: 300), :hundredth)
  == :too_heavy(Split { parts: 2, is_box_too_big: false })

expect why_none(Rates {}, sized(9, 9, 9, weight: 300.01), :hundredth)
  == :too_heavy(Split { parts: 3, is_box_too_big: false })

test "a part's weight is rounded up to the hundredth" {
  // Only Jackrabbit takes this length, and only Tortoise a part of over 100 pounds.
  var rates = Rates {}, card = tortoise
  card.length.limit = 50
  rates.set_card(:tortoise, card)
  rates.set_card(:jackrabbit, RateCard { ..jackrabbit, max_weight: 100 })
  expect why_none(rates, sized(60, 9, 9, weight: 200), :hundredth)
    == :too_heavy(Split { parts: 2, is_box_too_big: false })
  expect why_none(rates, sized(60, 9, 9, weight: 200.01), :hundredth)
    == :too_heavy(Split { parts: 2, is_box_too_big: true })
}

test "the goods are given as the reason only where they are one" {
  cases: List<(Parcel, NoTrim)> = [
    (holding(sized(23, 23, 0.5, weight: 2, zone: :remote), 22, 22, 0.5), :cheaper_if_smaller),
    (holding(sized(23, 23, 0.5, weight: 2, zone: :remote), 22.01, 22, 0.5), :snug_enough),
    (holding(sized(200, 200, 9), 20, 20, 9), :fits_if_smaller),
    (holding(sized(200, 200, 9), 109, 20, 9), :goods_never_fit),
    (holding(sized(9, 9, 9, weight: 30), 9, 9, 9), :paying_for_weight),
    (
      holding(sized(9, 9, 9, weight: 151), 10, 9, 9),
      :too_heavy(Split { parts: 2, is_box_too_big: false }),
    ),
    (holding(sized(999, 999, 999), 999, 999, 999, padding: 12), :too_small),
  ]

  step = each(CutStep.hundredth, :inch)
  for (parcel, reason) in cases { expect why_none(Rates {}, parcel, step) == reason }
}

test "the step and the goods are both named when the goods can spare only a finer cut" {
  expect why_none(Rates {}, holding(lamp, 22, 14, 8), :quarter_inch) == :room_only_for_finer_step
  expect why_none(Rates {}, holding(lamp, 22.01, 14, 8), :quarter_inch) == :no_room
}

test "the step alone is named when it would take a whole side" {
  var rates = Rates {}, card = magpie
  card.length.fee_over = 0.5
  rates.set_card(:magpie, card)
  tiny = sized(1, 0.5, 0.5)
  parcel = each(tiny, holding(tiny, 0.1, 0.1, 0.1))
  expect why_none(rates, parcel, :inch) == :needs_finer_step
}
