import random
import ./helpers {
  edited_card, holding, jackrabbit, lamp, magpie, ordinary_parcel, sized, tortoise,
  with_ordinary_goods,
}
import ./parcel { Zone }
import ./pricing { price }
import ./units { Pounds }

const all_cards = [magpie, jackrabbit, tortoise]

fn first_drop(cards: [RateCard], parcel: Parcel, step: CutStep = :hundredth) -> Trim? {
  price_drops(cards, parcel, step).first()
}

test "a fifth of an inch takes the lamp out of Magpie's length fee" {
  // 22 × 14 × 8 is billed as 15 pounds, so it's 5.10 + 12.45, and 0.79 for fuel.
  expect first_drop(all_cards, lamp) == Trim { edge: :length, cut: 0.2, price: 18.34 }
}

test "a carrier that doesn't round sides rewards a cut to the shortest" {
  // 11 pounds is 2475 cubic inches, which is a height of 7.963.
  expect first_drop([tortoise], lamp) == Trim { edge: :height, cut: 0.04, price: 25.25 }
}

test "of equal cuts, the one that saves most is chosen" {
  // An inch off each side in turn leaves 14, 13 and 12 pounds. 8.45 + 7.08, and 1.91 for fuel.
  expect first_drop([jackrabbit], sized(25, 16, 5)) == Trim { edge: :height, cut: 1, price: 17.44 }
}

test "a parcel that's refused gets the smallest trim that makes it fit" {
  expect first_drop(all_cards, sized(110.5, 4, 4)) is some(Trim { edge: :length, cut: 2.5, .. })
}

test "no trim helps a parcel that's billed or refused by its actual weight" {
  expect price_drops(all_cards, sized(10, 8, 8, weight: 35), :hundredth).is_empty()
  expect price_drops(all_cards, sized(10, 8, 8, weight: 151), :hundredth).is_empty()
  expect price_drops(all_cards, sized(0.01, 0.01, 0.01), :hundredth).is_empty()
}

test "a box that's too small for its goods gets no trims" {
  expect price_drops(all_cards, holding(lamp, 1, 1, 22.21), :hundredth).is_empty()
}

test "it's the cut that's rounded up, and not the side that's left" {
  expect first_drop(all_cards, lamp, step: :quarter_inch)
    == Trim { edge: :length, cut: 0.25, price: 18.34 }
}

test "a rounded cut goes where it saves most, or on the longer of two sides that save the same" {
  parcel = sized(12.1, 10.4, 8, weight: 2)
  expect first_drop(all_cards, parcel) == Trim { edge: :length, cut: 0.1, price: 10.75 }
  expect first_drop(all_cards, parcel, step: :half_inch)
    == Trim { edge: :height, cut: 0.5, price: 10.53 }
  expect first_drop(all_cards, parcel, step: :inch) == Trim { edge: :width, cut: 1, price: 10.31 }
  expect lowest_price(all_cards, parcel.trimmed(:height, 1)) == 10.31
}

test "a cut that would crush the goods once it's rounded gives way to a deeper one elsewhere" {
  parcel = holding(lamp, 22, 12, 8)
  expect price_drops(all_cards, parcel, :hundredth)
    == [Trim { edge: :length, cut: 0.2, price: 18.34 }]
  expect price_drops(all_cards, parcel, :quarter_inch)
    == [Trim { edge: :width, cut: 1, price: 21.41 }, Trim { edge: :width, cut: 2, price: 20.09 }]
}

test "a cut is never rounded up to a whole side" {
  flat = sized(20, 20, each(0.9, 1), weight: 2.25)
  expect first_drop([magpie], flat, step: :half_inch) is some(Trim { edge: :height, cut: 0.5, .. })
  expect first_drop([magpie], flat, step: :inch) is some(Trim { edge: :length, cut: 2, .. })
}

// Tries each whole number of steps in turn, with none of the code that searches, rounds or trims.
fn drops_by_trying_all(cards: [RateCard], parcel: Parcel, step: CutStep) -> List<Trim> {
  var drops = List<Trim>(), best = cards.filter_map(card => price(card, parcel)).min()
  for hundredths in 1..parcel.box.length.units {
    if hundredths % step.size.units != 0 { continue }
    cut = Inches.units(hundredths)
    if drops.first() is some(smallest) and cut > smallest.cut + 3 { break }
    lowest = ways_to_cut(cards, parcel, cut).min_by(trim => trim.price) else continue
    if best is some(so_far) and so_far <= lowest.price { continue }
    drops.push(lowest)
    best = lowest.price
  }

  drops
}

// Each carrier's price for this cut to each side, with the longest side first.
fn ways_to_cut(cards: [RateCard], parcel: Parcel, cut: Inches) -> List<Trim> {
  var trims = List<Trim>()
  for i, edge in [Edge.length, :width, :height] {
    var sides = [parcel.box.length, parcel.box.width, parcel.box.height]
    if cut >= sides[i] { continue }
    sides[i] -= cut
    if not holds_by_turning(sides, parcel) { continue }
    smaller = sized(sides[0], sides[1], sides[2], weight: parcel.weight, zone: parcel.zone)
    for card in cards {
      if price(card, smaller) is some(total) { trims.push(Trim { edge, cut, price: total }) }
    }
  }

  trims
}

fn holds_by_turning(sides: [Inches], parcel: Parcel) -> Bool {
  goods = parcel.goods else return true
  inside = sides.map(side => side - goods.padding - goods.padding)
  [(0, 1, 2), (0, 2, 1), (1, 0, 2), (1, 2, 0), (2, 0, 1), (2, 1, 0)].any(
    ((i, j, k)) => goods.size.length <= inside[i]
      and goods.size.width <= inside[j]
      and goods.size.height <= inside[k]
  )
}

// These go a little past the largest limits, and keep the slow search short.
type TestSide = Inches where 0.01 <= it <= 115
type TestWeight = Pounds where 0.01 <= it <= 160

test "the search finds what trying every cut does" (
  a: TestSide,
  b: TestSide,
  c: TestSide,
  weight: TestWeight,
  zone: Zone,
) {
  parcel = sized(a, b, c, weight: weight, zone: zone)
  for step in CutStep.all {
    expect price_drops(all_cards, parcel, step) == drops_by_trying_all(all_cards, parcel, step)
  }
}

fn ordinary_case(seed: Int, is_edited: Bool) -> (List<RateCard>, Parcel) {
  var rng = random.new(seed)
  cards = all_cards.map(standard => if is_edited { edited_card(edit rng) } else { standard })
  (cards, ordinary_parcel(edit rng))
}

test "the two searches agree on ordinary boxes, at standard and edited rates" (
  seed: Int,
  is_edited: Bool,
) {
  (cards, parcel) = ordinary_case(seed, is_edited)
  for step in CutStep.all {
    expect price_drops(cards, parcel, step) == drops_by_trying_all(cards, parcel, step)
  }
}

test "those cases mostly have rival carriers and several drops, and cut every side" {
  is_edited = each(false, true)
  var contested = List<List<Trim>>()
  for seed in 0..200 {
    (cards, parcel) = ordinary_case(seed, is_edited)
    drops = price_drops(cards, parcel, :hundredth)
    takers = cards.count(card => price(card, parcel) is not none)
    if takers > 1 and drops.size > 1 { contested.push(drops) }
  }

  expect contested.size >= 100
  for edge in Edge.all {
    expect contested.count(drops => drops.any(trim => trim.edge == edge)) >= 20
  }
}

fn case_with_goods(seed: Int, is_edited: Bool) -> (List<RateCard>, Parcel) {
  (cards, parcel) = ordinary_case(seed, is_edited)
  var rng = random.new(~seed)
  (cards, with_ordinary_goods(edit rng, parcel))
}

test "the two searches agree when there are goods, for the bill and for each carrier" (
  seed: Int,
  is_edited: Bool,
) {
  (cards, parcel) = case_with_goods(seed, is_edited)
  for step in CutStep.all {
    expect price_drops(cards, parcel, step) == drops_by_trying_all(cards, parcel, step)
    for card in cards {
      expect smallest_trim([card], parcel, step, price(card, parcel))
        == drops_by_trying_all([card], parcel, step).first()
    }
  }
}

test "those goods often rule out some trims and leave others" {
  narrowed = List.filled_by(200, seed => case_with_goods(seed, false)).count(((cards, parcel)) => {
    drops = price_drops(cards, parcel, :hundredth)
    not drops.is_empty()
      and drops != price_drops(cards, Parcel { ..parcel, goods: none }, :hundredth)
  })

  expect narrowed >= 80
}
