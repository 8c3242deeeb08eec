import random
import ./units { Inches }

test "the same sides in any order are one box" {
  var shelf = Shelf()
  expect shelf.keep(Carton(14, 10, 6)) is :added
  expect shelf.keep(Carton(6, 14, 10)) is :already_kept
  shelf.remove(Carton(10, 6, 14))
  expect shelf.boxes.is_empty()
}

test "a 21st box is refused until one has been removed" {
  var shelf = Shelf()
  for length in 1..=20 { expect shelf.keep(Carton(Inches(length), 1, 1)) is :added }
  expect shelf.keep(Carton(21, 1, 1)) is :full
  expect shelf.keep(Carton(20, 1, 1)) is :already_kept
  shelf.remove(Carton(7, 1, 1))
  expect shelf.keep(Carton(21, 1, 1)) is :added
}

// Some of these leave the JSON well formed, and some don't.
const scraps: List<Text> = [
  "",
  "0",
  "-",
  "9999",
  "x",
  "null",
  `"`,
  ",",
  ":",
  "\{",
  "}",
  "[",
  "]",
  "é",
]

test "whatever happens to one saved box, the others are read" (
  boxes: List<Carton>,
  seed: Int,
  scrap: Text,
) {
  var shelf = Shelf(), rng = random.new(seed)
  for box in boxes + [Carton(5, 4, 3), Carton(22.2, 14, 8)] { _ = shelf.keep(box) }
  expect Shelf.read(json.encode(shelf)) == shelf

  victim = shelf.boxes[rng.below(shelf.boxes.size)]
  (whole, others) = (json.encode(victim), shelf.boxes.filter(box => box != victim))
  from = rng.between(0, whole.size)
  for to in from..=whole.size {
    for inserted in scraps + [scrap] {
      damaged = json.encode(shelf).replace(whole, "{whole[..from]}{inserted}{whole[to..]}")
      found = Shelf.read(damaged)?.boxes else []
      expect others.all(box => found.has(box)) and found.size <= shelf.boxes.size
    }
  }
}

test "a saved box's fields may come in any order" {
  shelf = Shelf.read(`{"boxes":[{"width":4,"height":3,"length":5}]}`)
  expect shelf?.boxes == [Carton(5, 4, 3)]
}

test "a list is set aside only if no box in it can be read" {
  expect Shelf.read(`{"boxes": []}`) == Shelf()
  expect Shelf.read(each("", "x", "null", "[]", `{"boxes":5}`, `{"boxes":[{"length":5}]}`)) is none

  cut_short = `{"boxes": [{"height": 3, "length": 5, "width": 4}, {"length": 6, "wid`
  expect Shelf.read(cut_short)?.boxes == [Carton(5, 4, 3)]
}

test "a list is saved as it always was, once a change has ended its warning" {
  box = `{"length":5.00,"width":4.00,"height":3.00}`
  var shelf = Shelf.read(`{"boxes":[0,` + box + "]}") else panic("one box can be read")
  expect shelf.has_lost_boxes and shelf.keep(Carton(5, 4, 3)) is :already_kept
  expect json.encode(shelf) == `{"boxes":[` + box + "]}"
  shelf.remove(Carton(5, 4, 3))
  expect json.encode(shelf) == `{"boxes":[]}`
}
