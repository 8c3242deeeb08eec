import test_tabs { css, open_tab }

with test_tabs

test "the picture labels each side, and marks the one to trim" {
  tab = open_tab("/")
  expect tab.texts(css("[data-edge] tspan")) == ["22.2 in", "→ 22", "14 in", "8 in"]
  past_22 = Block { from: Spot(22.0, 0.0, 0.0), to: Spot(22.2, 14.0, 8.0) }
  expect tab.attribute(css(".offcut [data-face=top]"), "points")
    == Camera(Carton(22.2, 14, 8)).outline(past_22, :top)

  tab.click("Try this trim")
  expect tab.texts(css("[data-edge] tspan")) == ["22 in", "14 in", "8 in", "→ 7.5"]

  // A slice off the height has all of the top, and only part of the other faces.
  for face in Face.all {
    slice = tab.attribute(css(".offcut [data-face={face.name}]"), "points")
    box = tab.attribute(css(".cardboard [data-face={face.name}]"), "points")
    expect (slice == box) == (face is :top)
  }

  tab.click("Kettlebell")
  expect tab.count(css(".offcut")) == 0
}

test "the goods are drawn inside the box only while they fit" {
  tab = open_tab("/?a=12&b=10&c=8&lb=2&ga=9&gb=11&gc=7&pad=0.5&zone=midway")
  inside = Block { from: Spot(0.5, 0.5, 0.5), to: Spot(11.5, 9.5, 7.5) }
  expect tab.attribute(css(".goods [data-face=top]"), "points")
    == Camera(Carton(12, 10, 8)).outline(inside, :top)
  expect tab.attribute(css(".verdict > svg"), "aria-label")
    == "A box of 12 × 10 × 8 in, holding goods of 11 × 9 × 7 in"

  tab.type("Padding", "0.51")
  expect tab.count(css(".goods")) == 0
}
