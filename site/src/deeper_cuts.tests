import test_tabs { BrowserTab, css, open_tab, wait }
import ./helpers { listed_trims, step_choice, type_goods, type_parcel }

with test_tabs

const title = "If you can spare a little more"

test "the table has each step at which the lamp's bill falls" {
  tab = open_tab("/")

  // Magpie bills 22 × 14 × 8 as 15 pounds and 21.5 as 14.75. Jackrabbit bills a height of 6 as 14
  // pounds, which is $18.76, and one of 5 as 12, which is $17.44, so it never catches up.
  expect tab.texts(css("tbody td"))[..10] == [
    "0.2 in off the 22.2 in side", "Magpie Post", "$18.34", "$3.73", "Try",
    "0.7 in off the 22.2 in side", "Magpie Post", "$18.12", "$3.95", "Try",
  ]
  expect tab.texts(css("tbody .saving"))
    == ["$3.73", "$3.95", "$4.38", "$4.60", "$5.03", "$5.25", "$5.46"]
}

test "the chart draws the same steps" {
  tab = open_tab("/")
  expect tab.texts(css(".staircase .price")) == ["$22.07", "$16.61"]
  expect tab.texts(css(".staircase .cut")) == ["0 in", "1 in", "2 in", "3 in"]
  expect tab.count(css(".staircase circle")) == 7

  // The first step is 0.2 / 3.2 of the way across, and 3.73 / 5.46 of the way down.
  line = tab.attribute(css(".staircase polyline"), "points") else ""
  expect line.starts_with("62,14 80,14 80,138 123,138") and line.ends_with("342,196")
  expect tab.attribute(css(".staircase circle:first-of-type"), "cy") == "138"
  expect tab.attribute(css(".staircase circle:first-of-type"), "cx") == "80"
}

test "a refused parcel's line starts at the trim that makes it fit" {
  tab = open_tab("/")
  tab.click("Surfboard")
  expect (tab.attribute(css(".staircase polyline"), "points") else "").starts_with("155,14 ")
  expect tab.texts(css("tbody .saving"))[0] == "–"
}

test "a refused parcel with just one trim has a level line" {
  tab = open_tab("/")
  type_parcel(tab, "109", "4", "4", "100")

  // 18 + 49 + 12 is 85.1225 with fuel, from a quarter of the way across.
  expect tab.texts(css(".staircase .price")) == ["$85.15"]
  expect tab.attribute(css(".staircase polyline"), "points") == "132,196 342,196"
}

test "trying a row goes back up to the new bill" {
  tab = open_tab("/")
  tab.click("Try 0.7 in off the 22.2 in side")
  expect tab.value("Side A") == "21.5" and tab.texts(css(".bill")) == ["$18.12"]
  expect tab.is_focused(css("#verdict"))
}

test "each row's button gets that row's bill and carrier, where the carrier changes on the way" {
  tab = open_tab("/")
  type_parcel(tab, "8", "23.2", "14", "4.2")
  cells = tab.texts(css("tbody td"))

  // Jackrabbit is cheapest until the box is out of Magpie's length fee.
  expect (cells[1], cells[cells.size - 4]) == ("Jackrabbit Express", "Magpie Post")
  expect tab.attribute(css(".staircase circle:first-of-type"), "data-carrier") == "jackrabbit"
  expect tab.attribute(css(".staircase circle:last-of-type"), "data-carrier") == "magpie"
  for row in cells.chunks(5) {
    [instruction, carrier, bill, ..] = row else panic("a row has five cells")
    tab.click("Try {instruction}")
    expect tab.texts(css(".bill, .winner")) == [bill, carrier]
    tab.click("Undo trims")
  }
}

test "a new box starts at the first page of its trims" {
  tab = open_tab("/")
  tab.click("Bicycle")
  tab.click("Next page")
  expect tab.texts(css("tbody td"))[0] == "0.53 in off the 9 in side"
  tab.click("Surfboard")
  expect tab.texts(css("tbody td"))[0] == "1.5 in off the 109.5 in side"
}

test "the section is left out when no trim helps" {
  tab = open_tab("/")
  expect tab.is_visible(title)
  tab.click("Kettlebell")
  expect not tab.is_visible(title)
}

test "only the trims that leave room for the goods are offered, also from the address" {
  tab = open_tab("/")
  type_goods(tab, "5", "20.2", "10", "1")
  wait(1s)
  for shown in [tab, open_tab(tab.address(), browser: "friend")] {
    expect shown.texts(css(".bill, .headline"))
      == ["$22.07", "Take 1 in off the 8 in side and save $1.32."]
    expect listed_trims(shown) == [
      "1 in off the 8 in side, Jackrabbit Express, $20.75",
      "2 in off the 14 in side, Jackrabbit Express, $20.09",
    ]
    expect shown.count(css(".staircase circle")) == 2
    expect shown.has_text(css(".results"), "Here's each that your goods allow, up to 3 in")
    expect shown.texts(css(".own-trim"))[0] == "$22.39 with 0.5 in off the 8 in side"
  }
}

test "the chart's line reaches its edge when the goods leave plenty of room" {
  tab = open_tab("/")
  type_goods(tab, "1", "1", "1", "1")
  expect (tab.attribute(css(".staircase polyline"), "points") else "").ends_with(" 342,196")
}

// The corners of each unbroken stretch of the chart's line.
fn strokes(tab: BrowserTab) -> List<Text> {
  List.filled_by(tab.count(css(".staircase polyline")), i => {
    tab.attribute(css(".staircase polyline:nth-of-type({i + 1})"), "points") else ""
  })
}

fn dots(tab: BrowserTab) -> List<Text> {
  List.filled_by(tab.count(css(".staircase circle")), i => {
    dot = css(".staircase circle:nth-of-type({i + 1})")
    ["cx", "cy"].map(name => tab.attribute(dot, name) else "").join(",")
  })
}

test "the line ends at a dot whose side can spare no more, though another side could" {
  tab = open_tab("/?a=61&b=9&c=6&lb=12&ga=58&gb=4&gc=4&pad=1&zone=midway")
  expect listed_trims(tab) == [
    "0.09 in off the 9 in side, Tortoise Freight, $40.00",
    "0.4 in off the 9 in side, Tortoise Freight, $39.75",
    "0.71 in off the 9 in side, Tortoise Freight, $39.50",
    "1 in off the 61 in side, Tortoise Freight, $27.10",
  ]

  // The chart runs from 62 to 342 for 3.09 inches, and from 14 to 196 for these prices.
  expect tab.texts(css(".staircase .price")) == ["$40.25", "$27.10"]
  expect dots(tab) == ["70,17", "98,21", "126,24", "153,196"]
  expect strokes(tab) == ["62,14 70,14 70,17 98,17 98,21 126,21 126,24 153,24 153,196"]

  tab.type(step_choice, "1 in")
  expect tab.texts(css(".staircase .price")) == ["$40.25", "$27.10"]
  expect dots(tab) == ["132,196"] and strokes(tab) == ["62,14 132,14 132,196"]
}

test "a refused box whose goods allow just one cut has a dot and no line" {
  tab = open_tab("/?a=108.3&b=10&c=10&lb=20&ga=106&gb=5&gc=5&pad=1&zone=nearby")
  expect listed_trims(tab) == ["0.3 in off the 108.3 in side, Tortoise Freight, $80.05"]
  expect dots(tab) == ["87,196"] and strokes(tab) == []
}

test "the line breaks off between two dots, and is whole again without the goods" {
  tab = open_tab("/?a=22.2&b=14&c=8&lb=4.2&ga=5&gb=20.2&gc=10&pad=1&zone=midway")

  // An inch is 70 across, and $20.75 is 1.32 / 1.98 of the way down.
  expect dots(tab) == ["132,135", "202,196"] and strokes(tab) == ["62,14 132,14 132,135"]

  // $18.12, $17.47 and $16.82 are 3.95, 4.60 and 5.25 below the bill, and $16.11 is 5.96.
  type_goods(tab, "", "", "", "1")
  tab.type(step_choice, "1 in")
  expect strokes(tab) == ["62,14 132,14 132,135 202,135 202,154 272,154 272,174 342,174 342,196"]
}

test "the line starts again at the next dot, and may break off between two steps" {
  tab = open_tab("/?a=22.2&b=14&c=8&lb=4.2&ga=22.2&gb=11.5&gc=6.5&pad=0&zone=midway")
  tab.type(step_choice, "1 in")

  // The 8 in side can spare 1.5 inches, and the 14 in side 2.5.
  expect dots(tab) == ["132,135", "202,196"]
  expect strokes(tab) == ["62,14 132,14 132,135 167,135", "202,196 237,196"]
}

test "with no goods, the line ends just before its side would be all gone" {
  tab = open_tab("/?a=30&b=24&c=2&lb=2&zone=midway")
  tab.type(step_choice, "1 in")
  expect tab.texts(css(".staircase .price")) == ["$16.78", "$13.46"]

  // That's at 1.99 inches, where 2 would be at 202.
  expect strokes(tab) == ["62,14 132,14 132,196 201,196"]
}

test "a trim is offered even if the goods then have to be turned" {
  tab = open_tab("/?a=12&b=12&c=11&lb=2&ga=12&gb=11&gc=9&pad=0&zone=midway")
  expect tab.texts(css(".bill")) == ["$13.78"]
  expect listed_trims(tab) == [
    "0.5 in off the 12 in side, Magpie Post, $13.36",
    "1 in off the 12 in side, Magpie Post, $12.92",
    "1.5 in off the 11 in side, Magpie Post, $12.49",
    "2 in off the 12 in side, Magpie Post, $12.27",
    "2.5 in off the 12 in side, Magpie Post, $12.05",
    "3 in off the 12 in side, Magpie Post, $11.62",
  ]
}

test "goods that leave one page of trims don't leave the table on a later one" {
  tab = open_tab("/")
  tab.click("Bicycle")
  first_page = listed_trims(tab)
  tab.click("Next page")
  type_goods(tab, "54", "30", "8.8", "0")
  expect listed_trims(tab) == first_page[..3]
}
