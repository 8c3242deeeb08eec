import random
import ./helpers { ordinary_parcel, with_ordinary_goods }

const vase = Goods { size: Carton(5, 20.2, 10), padding: 1 }

test "the snug box has the padding twice on each side, longest first" {
  expect vase.snug_box() == Carton { length: 22.2, width: 12, height: 7 }
  expect Goods { ..vase, padding: 0 }.snug_box() == vase.size
}

test "there's no snug box with a side over 999 inches" {
  expect Goods { size: Carton(975, 1, 1), padding: 12 }.snug_box() == Carton(999, 25, 25)
  expect Goods { size: Carton(975.01, 1, 1), padding: 12 }.snug_box() is none
}

test "an exact fit holds, and a hundredth less on any side doesn't" {
  expect vase.fits_with_padding(Carton(7, 22.2, 12))
  expect not vase.fits_with_padding(
    each(Carton(6.99, 22.2, 12), Carton(7, 22.19, 12), Carton(7, 22.2, 11.99))
  )
}

test "goods are never slanted to fit" {
  expect not Goods { size: Carton(11, 0.1, 0.1), padding: 0 }.fits_with_padding(Carton(10, 10, 10))
}

test "the deepest cut may need the goods turned" {
  goods = Goods { size: Carton(12, 11, 9), padding: 0 }
  expect Edge.all.map(edge => goods.deepest_cut(Carton(12, 12, 11), edge)) == [3, 3, 2]
}

test "each side can spare its deepest cut, and not a hundredth more" (seed: Int, edge: Edge) {
  var rng = random.new(seed)
  empty = ordinary_parcel(edit rng)
  for parcel in [empty, with_ordinary_goods(edit rng, empty)] {
    deepest = parcel.deepest_cut(edge)
    expect can_spare(parcel, edge, deepest) == parcel.holds_goods()
    expect not can_spare(parcel, edge, deepest + 0.01)
  }
}

fn can_spare(parcel: Parcel, edge: Edge, cut: Inches) -> Bool {
  cut < parcel.box.side(edge) and parcel.trimmed(edge, cut).holds_goods()
}
