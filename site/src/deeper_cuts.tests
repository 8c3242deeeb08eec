import test_tabs { css, open_tab, wait }
import ./helpers { change_rate, listed_trims, step_choice, type_goods, type_parcel }

with test_tabs

const title = "If you can spare a little more"

test "the table has each step at which the lamp's bill falls" {
  tab = open_tab("/")

  // Magpie bills 22 × 14 × 8 as 15 pounds and 21.5 as 14.75. Jackrabbit bills a height of 6 as 14
  // pounds, which is $18.76, and one of 5 as 12, which is $17.44, so it never catches up.
  expect tab.texts(css("tbody td"))[..10] == [
    "0.2 in off the 22.2 in side", "Magpie Post", "$18.34", "$3.73", "Try",
    "0.7 in off the 22.2 in side", "Magpie Post", "$18.12", "$3.95", "Try",
  ]
  expect tab.texts(css("tbody .saving"))
    == ["$3.73", "$3.95", "$4.38", "$4.60", "$5.03", "$5.25", "$5.46"]
}

test "trying a row goes back up to the new bill" {
  tab = open_tab("/")
  tab.click("Try 0.7 in off the 22.2 in side")
  expect tab.value("Side A") == "21.5" and tab.texts(css(".bill")) == ["$18.12"]
  expect tab.is_focused(css("#verdict"))
}

test "each row's button gets that row's bill and carrier, where the carrier changes on the way" {
  tab = open_tab("/")
  type_parcel(tab, "8", "23.2", "14", "4.2")
  cells = tab.texts(css("tbody td"))

  // Jackrabbit is cheapest until the box is out of Magpie's length fee.
  expect (cells[1], cells[cells.size - 4]) == ("Jackrabbit Express", "Magpie Post")
  expect tab.attribute(css(".staircase circle:first-of-type"), "data-carrier") == "jackrabbit"
  expect tab.attribute(css(".staircase circle:last-of-type"), "data-carrier") == "magpie"
  for row in cells.chunks(5) {
    [instruction, carrier, bill, ..] = row else panic("a row has five cells")
    tab.click("Try {instruction}")
    expect tab.texts(css(".bill, .winner")) == [bill, carrier]
    tab.click("Undo trims")
  }
}

test "a row names only the first of the carriers that tie, and trying it names them all" {
  tab = open_tab("/")
  type_goods(tab, "5", "20.2", "10", "1")
  change_rate(tab, :magpie, "Zone 3 base ($)", "4.15")
  expect listed_trims(tab).has("1 in off the 8 in side, Magpie Post, $20.75")

  tab.click("Try 1 in off the 8 in side")
  expect tab.texts(css(".answer h2, .bill, .winner"))
    == ["Tied for cheapest", "$20.75", "Magpie Post or Jackrabbit Express"]
}

test "a new box starts at the first page of its trims" {
  tab = open_tab("/")
  tab.click("Bicycle")
  tab.click("Next page")
  expect tab.texts(css("tbody td"))[0] == "0.53 in off the 9 in side"
  tab.click("Surfboard")
  expect tab.texts(css("tbody td"))[0] == "1.5 in off the 109.5 in side"
}

test "the section is left out when no trim helps" {
  tab = open_tab("/")
  expect tab.is_visible(title)
  tab.click("Kettlebell")
  expect not tab.is_visible(title)
}

test "only the trims that leave room for the goods are offered, also from the address" {
  tab = open_tab("/")
  type_goods(tab, "5", "20.2", "10", "1")
  wait(1s)
  for shown in [tab, open_tab(tab.address(), browser: "friend")] {
    expect shown.texts(css(".bill, .headline"))
      == ["$22.07", "Take 1 in off the 8 in side and save $1.32."]
    expect listed_trims(shown) == [
      "1 in off the 8 in side, Jackrabbit Express, $20.75",
      "2 in off the 14 in side, Jackrabbit Express, $20.09",
    ]
    expect shown.count(css(".staircase circle")) == 2
    expect shown.has_text(css(".results"), "Here's each that your goods allow, up to 3 in")
    expect shown.texts(css(".own-trim"))[0] == "$22.39 with 0.5 in off the 8 in side"
  }
}

test "a trim is offered even if the goods then have to be turned" {
  tab = open_tab("/?a=12&b=12&c=11&lb=2&ga=12&gb=11&gc=9&pad=0&zone=midway")
  expect tab.texts(css(".bill")) == ["$13.78"]
  expect listed_trims(tab) == [
    "0.5 in off the 12 in side, Magpie Post, $13.36",
    "1 in off the 12 in side, Magpie Post, $12.92",
    "1.5 in off the 11 in side, Magpie Post, $12.49",
    "2 in off the 12 in side, Magpie Post, $12.27",
    "2.5 in off the 12 in side, Magpie Post, $12.05",
    "3 in off the 12 in side, Magpie Post, $11.62",
  ]
}

test "goods that leave one page of trims don't leave the table on a later one" {
  tab = open_tab("/")
  tab.click("Bicycle")
  first_page = listed_trims(tab)
  tab.click("Next page")
  type_goods(tab, "54", "30", "8.8", "0")
  expect listed_trims(tab) == first_page[..3]
}

test "rounded trims are listed once, reach 3 inches past the first, and start at the first page" {
  tab = open_tab("/?a=54&b=28&c=8&lb=30&zone=far")
  tab.click("Next page")
  tab.type(step_choice, "¼ in")

  // 54 × 28 × 8 is billed as 54 pounds, and 54 × 28 × 7.75 as 52.5.
  expect tab.texts(css(".headline, .why")) == [
    "Take 0.25 in off the 8 in side and save $1.00.",
    "Tortoise Freight bills 1.5 lb less, so you pay $58.30.",
  ]
  expect tab.count(css(".staircase circle")) == 13
  expect listed_trims(tab)[0] == "0.25 in off the 8 in side, Tortoise Freight, $58.30"
  tab.click("Next page")
  expect listed_trims(tab)[5..] == ["3.25 in off the 8 in side, Tortoise Freight, $44.35"]

  tab.type(step_choice, "1 in")
  expect listed_trims(tab) == [
    "1 in off the 8 in side, Tortoise Freight, $54.90",
    "2 in off the 8 in side, Tortoise Freight, $50.15",
    "3 in off the 8 in side, Tortoise Freight, $45.75",
    "4 in off the 8 in side, Tortoise Freight, $43.00",
  ]
  expect tab.texts(css(".staircase .price")) == ["$59.30", "$43.00"]
  expect tab.texts(css(".staircase .cut")).last() == "4 in"
}

test "a rounded cut has its own side and carrier" {
  tab = open_tab("/")
  tab.type(step_choice, "1 in")
  expect listed_trims(tab) == [
    "1 in off the 22.2 in side, Magpie Post, $18.12",
    "2 in off the 22.2 in side, Magpie Post, $17.47",
    "3 in off the 22.2 in side, Magpie Post, $16.82",
    "4 in off the 8 in side, Jackrabbit Express, $16.11",
  ]
}

test "a refused box is offered just the steps at which its price falls" {
  tab = open_tab("/?a=108.3&b=10&c=10&lb=20&zone=nearby")
  tab.type(step_choice, "½ in")
  expect tab.is_visible("No carrier takes this parcel.")
  expect listed_trims(tab) == [
    "0.5 in off the 108.3 in side, Tortoise Freight, $80.05",
    "1.5 in off the 108.3 in side, Tortoise Freight, $79.85",
    "3 in off the 108.3 in side, Tortoise Freight, $79.65",
  ]
}

test "the longest box is cut to fit at every step" {
  tab = open_tab("/?a=998.01&b=0.01&c=0.01&lb=150&zone=remote")
  for (label, cut) in [
    ("0.01 in", "890.01"), ("¼ in", "890.25"), ("½ in", "890.5"), ("1 in", "891"),
  ] {
    tab.type(step_choice, label)

    // 32 + 150 × 0.95 + 12 is 200.95375 with fuel.
    expect listed_trims(tab) == ["{cut} in off the 998.01 in side, Tortoise Freight, $201.00"]
  }

  tab.type("Side A", "999")
  expect listed_trims(tab) == ["891 in off the 999 in side, Tortoise Freight, $201.00"]
}
