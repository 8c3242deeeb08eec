import ./helpers { jackrabbit, lamp, magpie, sized, tortoise }
import ./parcel { Zone }
import ./pricing { price }
import ./units { Pounds }

const all_cards = [magpie, jackrabbit, tortoise]

fn first_drop(cards: [RateCard], parcel: Parcel) -> Trim? { price_drops(cards, parcel).first() }

test "a fifth of an inch takes the lamp out of Magpie's length fee" {
  // 22 × 14 × 8 is billed as 15 pounds, so it's 5.10 + 12.45, and 0.79 for fuel.
  expect first_drop(all_cards, lamp) == Trim { edge: :length, cut: 0.2, price: 18.34 }
}

test "a carrier that doesn't round sides rewards a cut to the shortest" {
  // 11 pounds is 2475 cubic inches, which is a height of 7.963.
  expect first_drop([tortoise], lamp) == Trim { edge: :height, cut: 0.04, price: 25.25 }
}

test "of equal cuts, the one that saves most is chosen" {
  // An inch off each side in turn leaves 14, 13 and 12 pounds. 8.45 + 7.08, and 1.91 for fuel.
  expect first_drop([jackrabbit], sized(25, 16, 5)) == Trim { edge: :height, cut: 1, price: 17.44 }
}

test "a parcel that's refused gets the smallest trim that makes it fit" {
  expect first_drop(all_cards, sized(110.5, 4, 4)) is some(Trim { edge: :length, cut: 2.5, .. })
}

test "no trim helps a parcel that's billed or refused by its actual weight" {
  expect price_drops(all_cards, sized(10, 8, 8, weight: 35)).is_empty()
  expect price_drops(all_cards, sized(10, 8, 8, weight: 151)).is_empty()
  expect price_drops(all_cards, sized(0.01, 0.01, 0.01)).is_empty()
}

// Tries every cut in turn, with none of the search's code.
fn drops_by_trying_all(cards: [RateCard], parcel: Parcel) -> List<(Inches, Usd)> {
  var drops = List<(Inches, Usd)>(), best = cards.filter_map(card => price(card, parcel)).min()
  for hundredths in 1..parcel.box.length.units {
    cut = Inches.units(hundredths)
    if drops.first() is some((smallest, _)) and cut > smallest + 3 { break }
    boxes =
      Edge.all.filter(edge => cut < parcel.box.side(edge)).map(edge => parcel.trimmed(edge, cut))
    lowest = boxes.flat_map(box => cards.filter_map(card => price(card, box))).min() else continue
    if best is some(so_far) and so_far <= lowest { continue }
    drops.push((cut, lowest))
    best = lowest
  }

  drops
}

// These go a little past the largest limits, and keep the slow search short.
type TestSide = Inches where 0.01 <= it <= 115
type TestWeight = Pounds where 0.01 <= it <= 160

test "the search finds what trying every cut does" (
  a: TestSide,
  b: TestSide,
  c: TestSide,
  weight: TestWeight,
  zone: Zone,
) {
  parcel = sized(a, b, c, weight: weight, zone: zone)
  expect price_drops(all_cards, parcel).map(trim => (trim.cut, trim.price))
    == drops_by_trying_all(all_cards, parcel)
}
