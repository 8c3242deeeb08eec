import test_tabs { BrowserTab, css, open_tab }
import ./helpers { change_rate, listed_trims, step_choice, type_goods }

with test_tabs

const use = "Use this box"

fn panel(tab: BrowserTab) -> List<Text> { tab.texts(css(".snug p, .snug button")) }

test "using the snug box gets its price, and can be undone" {
  tab = open_tab("/?a=23&b=23&c=2&lb=7&ga=21&gb=21&gc=1&pad=0.5&zone=far")
  expect panel(tab) == ["22 × 22 × 2 in", "$14.50 with Magpie Post, which saves $2.86.", use]
  tab.click(use)
  expect tab.texts(css(".bill")) == ["$14.50"] and tab.is_focused(css("#verdict"))
  tab.click("Undo trims")
  expect tab.texts(css(".bill")) == ["$17.36"]
}

test "there's a snug box only once there are goods" {
  tab = open_tab("/")
  expect panel(tab) == []
  type_goods(tab, "5", "20.2", "10", "1")
  expect panel(tab)
    == ["22.2 × 12 × 7 in", "$18.76 with Jackrabbit Express, which saves $3.31.", use]
}

test "the snug box names every carrier that ties for it" {
  tab = open_tab("/")
  type_goods(tab, "5", "20.2", "10", "1")
  change_rate(tab, :magpie, "Zone 3 base ($)", "3.90")
  expect panel(tab) == [
    "22.2 × 12 × 7 in",
    "$18.76 with Magpie Post or Jackrabbit Express, which saves $3.25.",
    use,
  ]
}

test "undoing goes back past a box and the trim before it" {
  tab = open_tab("/?a=8&b=22.2&c=14&lb=4.2&ga=5&gb=20.2&gc=10&pad=1&zone=midway")
  tab.click("Try this trim")
  tab.click(use)
  tab.click("Undo trims")
  expect ["Side A", "Side B", "Side C"].map(side => tab.value(side)) == ["8", "22.2", "14"]
}

test "a snug box that saves nothing is offered only if today's is too small" {
  tab = open_tab("/?a=12&b=10&c=8&lb=2&ga=11&gb=9&gc=7&pad=0.5&zone=midway")
  expect panel(tab) == ["12 × 10 × 8 in", "$10.53 with Magpie Post, the same as now."]
  tab.type("Goods side C", "7.01")
  expect panel(tab) == ["12 × 10 × 8.01 in", "$10.75 with Magpie Post, which is $0.22 more.", use]
}

test "in place of a refused box, the snug one is offered if anyone takes it" {
  tab = open_tab("/?a=110&b=10&c=10&lb=20&ga=107&gb=6&gc=6&pad=1&zone=nearby")
  expect panel(tab) == ["109 × 8 × 8 in", "No carrier takes it."]
  tab.type("Padding", "0.5")
  expect panel(tab) == ["108 × 7 × 7 in", "$70.45 with Tortoise Freight.", use]
}

test "a snug box with a side over 999 inches is shown, and refused" {
  tab = open_tab("/")
  type_goods(tab, "1", "999", "999", "12")
  expect panel(tab) == ["1023 × 1023 × 25 in", "No carrier takes it."]
}

test "with goods, the trims are rounded and the snug box isn't" {
  tab = open_tab("/?a=16&b=12&c=10&lb=2&ga=9.1&gb=6&gc=4&pad=1&zone=midway")
  tab.type(step_choice, "1 in")
  expect listed_trims(tab) == [
    "1 in off the 10 in side, Magpie Post, $14.44",
    "2 in off the 10 in side, Magpie Post, $13.57",
    "3 in off the 10 in side, Magpie Post, $12.49",
    "4 in off the 10 in side, Magpie Post, $11.40",
  ]
  expect tab.texts(css(".snug-sides, .snug-price b")) == ["11.1 × 8 × 6 in", "$8.37"]
}
