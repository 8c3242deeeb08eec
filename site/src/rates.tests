import ./helpers { jackrabbit, lamp, magpie, sized }

expect is_lower(1, 1.01) and not is_lower(1, 1) and not is_lower(1.01, 1)
expect is_lower(900, none) and not is_lower(none, 900) and not is_lower(none, none)

test "each carrier is cheapest for the parcels that it suits" {
  expect Rates {}.cheapest(sized(6, 5, 5)) == [:magpie]
  expect Rates {}.cheapest(sized(10, 8, 8, weight: 35)) == [:jackrabbit]
  expect Rates {}.cheapest(sized(30, 20, 20)) == [:tortoise]
}

test "a carrier that would be cheapest isn't named once its limit is passed" {
  var rates = Rates {}
  rates.edited[:magpie] = RateCard { ..magpie, max_weight: 0.99 }
  expect rates.cheapest(sized(6, 5, 5)) == [:jackrabbit]
}

test "a tie names both carriers" {
  var rates = Rates {}
  rates.edited[:tortoise] = jackrabbit
  expect rates.cheapest(lamp) == [:jackrabbit, :tortoise]
}

test "nobody is named if nobody takes the parcel" {
  anvil = sized(12, 8, 8, weight: 151)
  expect Rates {}.cheapest(anvil).is_empty()
  expect lowest_price(Rates {}.cards(), anvil) is none
}
