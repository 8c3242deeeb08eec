import test_tabs { BrowserTab, css, open_tab }
import ./helpers { listed_trims, step_choice, type_goods, type_parcel }

with test_tabs

// The corners of each unbroken stretch of the chart's line.
fn drawn_lines(tab: BrowserTab) -> List<Text> {
  List.filled_by(tab.count(css(".staircase polyline")), i => {
    tab.attribute(css(".staircase polyline:nth-of-type({i + 1})"), "points") else ""
  })
}

// The center of each dot.
fn drawn_dots(tab: BrowserTab) -> List<Text> {
  List.filled_by(tab.count(css(".staircase circle")), i => {
    dot = css(".staircase circle:nth-of-type({i + 1})")
    ["cx", "cy"].map(name => tab.attribute(dot, name) else "").join(",")
  })
}

test "the chart has a dot for each of the lamp's trims, and its line steps down through them" {
  tab = open_tab("/")
  expect tab.texts(css(".staircase .price")) == ["$22.07", "$16.61"]
  expect tab.texts(css(".staircase .cut")) == ["0 in", "1 in", "2 in", "3 in"]
  expect drawn_dots(tab).size == 7

  // The first step is 0.2 / 3.2 of the way across, and 3.73 / 5.46 of the way down.
  [line] = drawn_lines(tab) else panic("the line is unbroken")
  expect line.starts_with("62,14 80,14 80,138 123,138") and line.ends_with("342,196")
  expect drawn_dots(tab)[0] == "80,138"
}

test "a refused parcel's line starts at the trim that makes it fit" {
  tab = open_tab("/")
  tab.click("Surfboard")
  [line] = drawn_lines(tab) else panic("the line is unbroken")
  expect line.starts_with("155,14 ")
  expect tab.texts(css("tbody .saving"))[0] == "–"
}

test "a refused parcel with just one trim has a level line" {
  tab = open_tab("/")
  type_parcel(tab, "109", "4", "4", "100")

  // 18 + 49 + 12 is 85.1225 with fuel, from a quarter of the way across.
  expect tab.texts(css(".staircase .price")) == ["$85.15"]
  expect drawn_lines(tab) == ["132,196 342,196"]
}

test "the chart's line reaches its edge when the goods leave plenty of room" {
  tab = open_tab("/")
  type_goods(tab, "1", "1", "1", "1")
  [line] = drawn_lines(tab) else panic("the line is unbroken")
  expect line.ends_with(" 342,196")
}

test "the line ends at a dot whose side can spare no more, though another side could" {
  tab = open_tab("/?a=61&b=9&c=6&lb=12&ga=58&gb=4&gc=4&pad=1&zone=midway")
  expect listed_trims(tab) == [
    "0.09 in off the 9 in side, Tortoise Freight, $40.00",
    "0.4 in off the 9 in side, Tortoise Freight, $39.75",
    "0.71 in off the 9 in side, Tortoise Freight, $39.50",
    "1 in off the 61 in side, Tortoise Freight, $27.10",
  ]

  // The chart runs from 62 to 342 for 3.09 inches, and from 14 to 196 for these prices.
  expect tab.texts(css(".staircase .price")) == ["$40.25", "$27.10"]
  expect drawn_dots(tab) == ["70,17", "98,21", "126,24", "153,196"]
  expect drawn_lines(tab) == ["62,14 70,14 70,17 98,17 98,21 126,21 126,24 153,24 153,196"]

  tab.type(step_choice, "1 in")
  expect tab.texts(css(".staircase .price")) == ["$40.25", "$27.10"]
  expect drawn_dots(tab) == ["132,196"] and drawn_lines(tab) == ["62,14 132,14 132,196"]
}

test "a refused box whose goods allow just one cut has a dot and no line" {
  tab = open_tab("/?a=108.3&b=10&c=10&lb=20&ga=106&gb=5&gc=5&pad=1&zone=nearby")
  expect listed_trims(tab) == ["0.3 in off the 108.3 in side, Tortoise Freight, $80.05"]
  expect drawn_dots(tab) == ["87,196"] and drawn_lines(tab) == []
}

test "the line breaks off between two dots, and is whole again without the goods" {
  tab = open_tab("/?a=22.2&b=14&c=8&lb=4.2&ga=5&gb=20.2&gc=10&pad=1&zone=midway")

  // An inch is 70 across, and $20.75 is 1.32 / 1.98 of the way down.
  expect drawn_dots(tab) == ["132,135", "202,196"] and drawn_lines(tab) == ["62,14 132,14 132,135"]

  // $18.12, $17.47 and $16.82 are 3.95, 4.60 and 5.25 below the bill, and $16.11 is 5.96.
  type_goods(tab, "", "", "", "1")
  tab.type(step_choice, "1 in")
  expect drawn_lines(tab)
    == ["62,14 132,14 132,135 202,135 202,154 272,154 272,174 342,174 342,196"]
}

test "the line starts again at the next dot, and may break off between two steps" {
  tab = open_tab("/?a=22.2&b=14&c=8&lb=4.2&ga=22.2&gb=11.5&gc=6.5&pad=0&zone=midway")
  tab.type(step_choice, "1 in")

  // The 8 in side can spare 1.5 inches, and the 14 in side 2.5.
  expect drawn_dots(tab) == ["132,135", "202,196"]
  expect drawn_lines(tab) == ["62,14 132,14 132,135 167,135", "202,196 237,196"]
}

test "with no goods, the line ends just before its side would be all gone" {
  tab = open_tab("/?a=30&b=24&c=2&lb=2&zone=midway")
  tab.type(step_choice, "1 in")
  expect tab.texts(css(".staircase .price")) == ["$16.78", "$13.46"]

  // That's at 1.99 inches, where 2 would be at 202.
  expect drawn_lines(tab) == ["62,14 132,14 132,196 201,196"]
}
