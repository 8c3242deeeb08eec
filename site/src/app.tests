import test_tabs { css, open_tab }
import ./helpers { type_goods, type_parcel }

with test_tabs

const waiting = "Finish your parcel's details to see its prices."

test "the page opens on a priced example" {
  tab = open_tab("/")
  expect tab.value("Side A") == "22.2"
  expect tab.texts(css(".bill, .winner")) == ["$22.07", "Jackrabbit Express"]
}

test "the example in README.md runs as shown" {
  tab = open_tab("/")
  type_parcel(tab, "20", "16", "10.5", "5")
  expect tab.texts(css(".bill, .winner, .headline, .cheapest .billable")) == [
    "$26.71",
    "Jackrabbit Express",
    "Take 0.5 in off the 10.5 in side and save $4.46.",
    "26 lb billable",
  ]

  tab.click("Try this trim")
  expect tab.value("Side C") == "10"
    and tab.texts(css(".bill, .winner")) == ["$22.25", "Magpie Post"]
  tab.click("Undo trims")
  expect tab.value("Side C") == "10.5"
}

test "the price follows the sides, the weight and the zone" {
  tab = open_tab("/")
  type_parcel(tab, "5", "6", "4", "2")

  // 5.10 + 2 × 0.83, and 0.30 for fuel.
  expect tab.texts(css(".bill, .winner")) == ["$7.06", "Magpie Post"]

  // 7.40 + 2 × 1.57, and 0.47 for fuel.
  tab.type("Destination", "Zone 5: Islands and outposts")
  expect tab.texts(css(".bill")) == ["$11.01"]
}

test "the order of the sides changes nothing in the results" {
  tab = open_tab("/")
  results = tab.texts(css(".results"))
  for (a, b, c) in [
    ("22.2", "8", "14"), ("14", "22.2", "8"), ("14", "8", "22.2"), ("8", "22.2", "14"),
    ("8", "14", "22.2"),
  ] {
    type_parcel(tab, a, b, c, "4.2")
    expect tab.texts(css(".results:not(.stale)")) == results
  }
}

test "a mistake is explained, and the old prices are set aside until it's mended" {
  tab = open_tab("/")
  type_parcel(tab, "", "wide", "8", "0")
  expect tab.texts(css(".advice")) == [
    "Side A is needed.",
    "Side B has to be a number with up to two decimals, such as 12.25.",
    "Weight has to be from 0.01 to 999.",
  ]
  expect tab.is_visible(waiting) and tab.attribute(css(".results"), "inert") is not none

  type_parcel(tab, "5", "6", "4", "2")
  expect tab.count(css(".advice")) == 0 and not tab.is_visible(waiting)
  expect tab.attribute(css(".results"), "inert") is none
}

test "goods that are half typed are asked for, until an example clears them" {
  tab = open_tab("/?a=12&b=10&c=8&lb=2&zone=midway")
  (side, padding, advice) = each(
    ("", "1", "Goods side C is needed."),
    ("4", "", "Padding is needed."),
    ("4", "-1", "Padding has to be from 0 to 12."),
    ("4", "−1", "Padding has to be a number with up to two decimals, such as 0.25."),
    ("4", "12.01", "Padding has to be from 0 to 12."),
  )

  type_goods(tab, "9", "6", side, padding)
  expect tab.texts(css(".results:not(.stale) .bill, .advice")) == [advice]

  tab.click("Desk lamp")
  expect ["A", "B", "C"].all(letter => tab.value("Goods side {letter}") == "")
  expect tab.value("Padding") == "1"
  expect tab.texts(css(".results:not(.stale) .headline, .advice"))
    == ["Take 0.2 in off the 22.2 in side and save $3.73."]
}

test "an example fills the fields and keeps the destination" {
  tab = open_tab("/")
  tab.type("Destination", "Zone 1: Same city")
  tab.click("Kettlebell")

  // 7.25 + 35 × 0.31, and 2.22 for fuel.
  expect tab.value("Weight") == "35" and tab.texts(css(".bill")) == ["$20.32"]
}

test "an example is marked in any zone, until one of its numbers is changed" {
  tab = open_tab("/")
  marked = css(".samples [aria-pressed=true]")
  tab.click("Skis")
  expect tab.texts(marked) == ["Skis"]
  tab.type("Destination", "Zone 1: Same city")
  expect tab.texts(marked) == ["Skis"] and tab.texts(css(".bill")) == ["$33.80"]
  tab.type("Weight", "13")
  expect tab.texts(marked) == []
}

test "nobody is named when every carrier refuses" {
  tab = open_tab("/")
  tab.click("Surfboard")
  expect tab.is_visible("No carrier takes this parcel.")
  expect tab.count(css(".bill, .winner")) == 0
}

test "the smallest and largest parcels fit a phone, a tablet and a laptop" {
  set_time_limit(120s)
  tab = open_tab("/")
  for width in [340, 768, 1130] {
    tab.resize(width, 800)
    for size in ["0.01", "30.25", "999"] {
      type_parcel(tab, size, size, size, size)
      expect tab.count(css(".billable")) == 3
      expect not tab.overflows_horizontally(css("html"))
    }
  }
}

test "random use never breaks the page" {
  set_time_limit(5m)
  open_tab("/").run_random_steps(150)
}
