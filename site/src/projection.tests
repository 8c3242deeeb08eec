import ./units { Side }

test "any box stays inside the margins of its picture" (a: Side, b: Side, c: Side, face: Face) {
  box = Carton(a, b, c)
  for corner in whole(box).corners(face) {
    point = Camera(box).place(corner)
    expect 67.9 < point.x < 332.1 and 7.9 < point.y < 222.1
  }
}

test "an offcut is a slice across the side that's trimmed" {
  box = Carton(10, 8, 6)
  expect offcut(box, :length, 1) == Block { from: Spot(9.0, 0.0, 0.0), to: Spot(10.0, 8.0, 6.0) }
  expect offcut(box, :width, 1).from == Spot(0.0, 7.0, 0.0)
  expect offcut(box, :height, 1).from == Spot(0.0, 0.0, 5.0)
}

test "goods lie in the middle of what a trim leaves, and are turned if they have to be" {
  (size, box) = (Carton(12, 11, 9), Carton(12, 12, 11))
  expect packed(size, box, none) == Block { from: Spot(0.0, 0.5, 1.0), to: Spot(12.0, 11.5, 10.0) }
  expect packed(size, box, Trim { edge: :length, cut: 2, price: 1 })
    == Block { from: Spot(0.5, 0.0, 0.0), to: Spot(9.5, 12.0, 11.0) }
}
