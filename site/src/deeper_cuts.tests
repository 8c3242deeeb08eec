import test_tabs { css, open_tab }
import ./helpers { type_parcel }

with test_tabs

const title = "If you can spare a little more"

test "the table has each step at which the lamp's bill falls" {
  tab = open_tab("/")

  // Magpie bills 22 × 14 × 8 as 15 pounds and 21.5 as 14.75. Jackrabbit bills a height of 6 as 14
  // pounds, which is $18.76, and one of 5 as 12, which is $17.44, so it never catches up.
  expect tab.texts(css("tbody td"))[..10] == [
    "0.2 in off the 22.2 in side", "Magpie Post", "$18.34", "$3.73", "Try",
    "0.7 in off the 22.2 in side", "Magpie Post", "$18.12", "$3.95", "Try",
  ]
  expect tab.texts(css("tbody .saving"))
    == ["$3.73", "$3.95", "$4.38", "$4.60", "$5.03", "$5.25", "$5.46"]
}

test "the chart draws the same steps" {
  tab = open_tab("/")
  expect tab.texts(css(".staircase .price")) == ["$22.07", "$16.61"]
  expect tab.texts(css(".staircase .cut")) == ["0 in", "1 in", "2 in", "3 in"]
  expect tab.count(css(".staircase circle")) == 7

  // The first step is 0.2 / 3.2 of the way across, and 3.73 / 5.46 of the way down.
  line = tab.attribute(css(".staircase polyline"), "points") else ""
  expect line.starts_with("62,14 80,14 80,138 123,138") and line.ends_with("342,196")
  expect tab.attribute(css(".staircase circle:first-of-type"), "cy") == "138"
  expect tab.attribute(css(".staircase circle:first-of-type"), "cx") == "80"
}

test "a refused parcel's line starts at the trim that makes it fit" {
  tab = open_tab("/")
  tab.click("Surfboard")
  expect (tab.attribute(css(".staircase polyline"), "points") else "").starts_with("155,14 ")
  expect tab.texts(css("tbody .saving"))[0] == "–"
}

test "a refused parcel with just one trim has a level line" {
  tab = open_tab("/")
  type_parcel(tab, "109", "4", "4", "100")

  // 18 + 49 + 12 is 85.1225 with fuel, from a quarter of the way across.
  expect tab.texts(css(".staircase .price")) == ["$85.15"]
  expect tab.attribute(css(".staircase polyline"), "points") == "132,196 342,196"
}

test "trying a row goes back up to the new bill" {
  tab = open_tab("/")
  tab.click("Try 0.7 in off the 22.2 in side")
  expect tab.value("Side A") == "21.5" and tab.texts(css(".bill")) == ["$18.12"]
  expect tab.is_focused(css("#verdict"))
}

test "each row's button gets that row's bill and carrier, where the carrier changes on the way" {
  tab = open_tab("/")
  type_parcel(tab, "8", "23.2", "14", "4.2")
  cells = tab.texts(css("tbody td"))

  // Jackrabbit is cheapest until the box is out of Magpie's length fee.
  expect (cells[1], cells[cells.size - 4]) == ("Jackrabbit Express", "Magpie Post")
  expect tab.attribute(css(".staircase circle:first-of-type"), "data-carrier") == "jackrabbit"
  expect tab.attribute(css(".staircase circle:last-of-type"), "data-carrier") == "magpie"
  for row in cells.chunks(5) {
    [instruction, carrier, bill, ..] = row else panic("a row has five cells")
    tab.click("Try {instruction}")
    expect tab.texts(css(".bill, .winner")) == [bill, carrier]
    tab.click("Undo trims")
  }
}

test "a new box starts at the first page of its trims" {
  tab = open_tab("/")
  tab.click("Bicycle")
  tab.click("Next page")
  expect tab.texts(css("tbody td"))[0] == "0.53 in off the 9 in side"
  tab.click("Surfboard")
  expect tab.texts(css("tbody td"))[0] == "1.5 in off the 109.5 in side"
}

test "the section is left out when no trim helps" {
  tab = open_tab("/")
  expect tab.is_visible(title)
  tab.click("Kettlebell")
  expect not tab.is_visible(title)
}
