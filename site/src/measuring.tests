import ./helpers { jackrabbit, lamp, magpie, sized, tortoise }

test "each carrier rounds the sides in its own way before it weighs the size" {
  // 22.5 × 14 × 8 = 2520, and 2520 / 166 = 15.181.
  expect measure(magpie, lamp)
    == Measured { box: Carton(22.5, 14, 8), girth: 44, size_weight: 15.19, billable: 15.25 }

  // 23 × 14 × 8 = 2576, and 2576 / 139 = 18.532.
  expect measure(jackrabbit, lamp)
    == Measured { box: Carton(23, 14, 8), girth: 67, size_weight: 18.54, billable: 19 }

  // 22.2 × 14 × 8 = 2486.4, and 2486.4 / 225 = 11.051.
  expect measure(tortoise, lamp)
    == Measured { box: Carton(22.2, 14, 8), girth: 66.2, size_weight: 11.06, billable: 11.5 }
}

test "a dense parcel is billed by its actual weight" {
  expect measure(jackrabbit, sized(6, 6, 6, weight: 20)).billable == 20
  expect measure(jackrabbit, sized(6, 6, 6, weight: 20.01)).billable == 21
}

test "a parcel that's exactly at every limit is accepted, and one a hair over any isn't" {
  expect accepts(magpie, sized(42, 20, 16, weight: 40))
  expect not accepts(magpie, sized(42.01, 20, 16, weight: 40))
  expect not accepts(magpie, sized(42, 20, 16.01, weight: 40))
  expect not accepts(magpie, sized(42, 20, 16, weight: 40.01))
}

test "size limits go by the rounded sides" {
  // This is 126.5 inches as typed, but 51 + 2 × (20 + 20) = 131 once it's rounded.
  expect is_over(jackrabbit, sized(50.1, 19.1, 19.1), :girth)
}

test "the weight limit goes by the scale, and not by the size" {
  bulky = sized(40, 18, 18)
  expect measure(magpie, bulky).billable > magpie.max_weight and accepts(magpie, bulky)
}
