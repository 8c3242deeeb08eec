import ./units { Inches }

test "the same sides in any order are one box" {
  var shelf = Shelf()
  expect shelf.keep(Carton(14, 10, 6)) is :added
  expect shelf.keep(Carton(6, 14, 10)) is :already_kept
  shelf.remove(Carton(10, 6, 14))
  expect shelf.boxes.is_empty()
}

test "a 21st box is refused until one has been removed" {
  var shelf = Shelf()
  for length in 1..=20 { expect shelf.keep(Carton(Inches(length), 1, 1)) is :added }
  expect shelf.keep(Carton(21, 1, 1)) is :full
  expect shelf.keep(Carton(20, 1, 1)) is :already_kept
  shelf.remove(Carton(7, 1, 1))
  expect shelf.keep(Carton(21, 1, 1)) is :added
}
