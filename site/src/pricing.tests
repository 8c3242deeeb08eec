import ./helpers { jackrabbit, lamp, magpie, sized, tortoise }
import ./parcel { Zone }
import ./rate_card { ZoneRate }

// The base, weight, length, girth, fuel and rounding lines, and then the total.
fn figures(card: RateCard, parcel: Parcel) -> List<Usd> {
  found = quote(card, parcel) else return []
  found.charges.map(charge => charge.amount) + [found.total]
}

test "the lamp's quotes match those worked out by hand" {
  // 15.25 × 0.83 = 12.6575, and 4.5% of 22.26 is 1.0017.
  expect figures(magpie, lamp) == [5.10, 12.66, 4.50, 0, 1.00, 0, 23.26]

  // 19 × 0.59 = 11.21, and 12.25% of 19.66 is 2.40835.
  expect figures(jackrabbit, lamp) == [8.45, 11.21, 0, 0, 2.41, 0, 22.07]

  // 11.5 × 0.49 = 5.635, and 23.635 × 1.0775 = 25.4667.
  expect figures(tortoise, lamp) == [18, 5.64, 0, 0, 1.83, 0.03, 25.50]
}

fn lamp_by_zone(card: RateCard) -> List<Usd> {
  Zone.all.filter_map(zone => price(card, Parcel { ..lamp, zone }))
}

test "each standard card has its own price for the lamp in each zone" {
  expect lamp_by_zone(magpie) == [17.54, 20.08, 23.26, 29.04, 37.45]
  expect lamp_by_zone(jackrabbit) == [14.75, 17.72, 22.07, 26.87, 45.07]
  expect lamp_by_zone(tortoise) == [19.80, 22.40, 25.50, 30.45, 46.30]
}

test "a fee starts just over its line" {
  expect figures(magpie, sized(22, 13, 13))[2..4] == [0, 0]
  expect figures(magpie, sized(22.01, 13, 13))[2..4] == [4.50, 0]
  expect figures(magpie, sized(22, 13, 13.01))[2..4] == [0, 7]
}

test "the order of rounding changes the price" {
  // 1.5 × 0.83 = 1.245, so the subtotal is 6.345 exactly, or 6.35 once it's rounded.
  // With 8% for fuel, those come to 6.8526 and 6.858.
  book = sized(4, 4, 4, weight: 1.5)
  card = RateCard { ..magpie, fuel: 8 }
  expect figures(card, book) == [5.10, 1.25, 0, 0, 0.51, 0, 6.86]
  expect figures(RateCard { ..card, money_rounding: :total_nearest }, book)
    == [5.10, 1.25, 0, 0, 0.51, -0.01, 6.85]
  expect price(RateCard { ..card, money_rounding: :total_up_to_nickel }, book) == 6.90

  // 1.75 × 0.83 = 1.4525, and fuel is a little over 52 cents.
  heavier = sized(4, 4, 4, weight: 1.75)
  expect figures(card, heavier) == [5.10, 1.45, 0, 0, 0.52, 0, 7.07]
  expect figures(RateCard { ..card, money_rounding: :each_up }, heavier)
    == [5.10, 1.46, 0, 0, 0.53, 0, 7.09]
}

expect quote(magpie, sized(43, 4, 4)) is none

test "the dearest card and the largest parcel that it takes don't overflow" (order: MoneyRounding) {
  rule = SizeRule { fee_over: 0.01, fee: 999, limit: 999 }
  card = RateCard {
    ..magpie,
    zones: List.filled(5, ZoneRate { base: 999, per_pound: 999 }),
    fuel: 100,
    divisor: 50,
    length: rule,
    girth: rule,
    money_rounding: order,
  }

  // 999 × 250 × 249 / 50 = 1,243,755 pounds.
  expect price(card, sized(999, 250, 249)) == Usd(2 * 999 * (1_243_755 + 3))
}
