expect Carton(8, 22.2, 14) == Carton { length: 22.2, width: 14, height: 8 }
expect Carton(5, 9, 5) == Carton { length: 9, width: 5, height: 5 }
expect Edge.all.map(edge => Carton(2, 3, 1).side(edge)) == [3, 2, 1]
expect Zone.all.map(zone => zone.number()) == [1, 2, 3, 4, 5]

test "a trim changes one side, which may then change places" {
  box = Carton(10, 9, 8)
  expect box.trimmed(:length, 2.5) == Carton { length: 9, width: 8, height: 7.5 }
  expect box.trimmed(:width, 0.25) == Carton { length: 10, width: 8.75, height: 8 }
  expect box.trimmed(:height, 7.99) == Carton { length: 10, width: 9, height: 0.01 }
}
