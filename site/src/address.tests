import test_tabs { BrowserTab, css, open_tab, wait }
import ./helpers { form_values, has_figures, link_parts, type_goods, type_parcel }

with test_tabs

test "the address carries the parcel to another browser" {
  tab = open_tab("/")
  type_parcel(tab, "5", "6", "4", "2")
  tab.type("Destination", "Zone 5: Islands and outposts")
  wait(1s)
  expect tab.address() == "/?a=5&b=6&c=4&lb=2&zone=remote"

  friend = open_tab(tab.address(), browser: "friend")
  expect friend.value("Side B") == "6" and friend.texts(css(".bill")) == ["$11.01"]
}

test "a half-filled form outlasts a reload as it was" {
  tab = open_tab("/")
  type_parcel(tab, "", "6&c=9", "4", "2")
  wait(1s)
  tab.reload()
  expect ["Side A", "Side B", "Side C"].map(side => tab.value(side)) == ["", "6&c=9", "4"]
}

test "a link that's cut short asks for the rest" {
  tab = open_tab("/?a=5&b=6&c=4")
  expect tab.texts(css(".advice")) == ["Weight is needed.", "Destination is needed."]
  expect tab.count(css(".results.stale")) == 1
}

test "a link that's cut short in its zone isn't priced for some other zone" {
  tab = open_tab("/?a=5&b=6&c=4&lb=2&zone=remo")
  expect tab.texts(css(".results:not(.stale) .bill")) == []
  expect tab.texts(css(".advice")) == ["Destination is needed."]

  tab.type("Destination", "Zone 5: Islands and outposts")
  expect tab.texts(css(".results:not(.stale) .bill, .advice")) == ["$11.01"]
}

test "a link is priced only when all of it has arrived" {
  whole = link_parts.join("&")
  size = each(1..=whole.size)
  tab = open_tab("/?{whole.first_bytes(size)}")
  expect (tab.count(css(".results.stale")) == 0) == (size == whole.size)
  expect has_figures(tab) == (size == whole.size)
}

test "a link that has lost any one part keeps the others, and asks for just that one" {
  lost = each(0..link_parts.size)
  tab = open_tab("/?{link_parts.filter(part => part != link_parts[lost]).join("&")}")
  var kept: List<Text> = ["25", "16", "14", "32", "remote"]
  kept[lost] = ""
  expect form_values(tab) == kept
  expect tab.count(css(".advice")) == 1 and tab.count(css(".results.stale")) == 1
}

test "a lost zone is still asked for after typing and a reload, and an example brings its own" {
  tab = open_tab("/?a=5&b=6&c=4")
  tab.type("Weight", "2")
  wait(1s)
  tab.reload()
  expect form_values(tab) == ["5", "6", "4", "2", ""]
  tab.click("Desk lamp")
  expect tab.texts(css(".results:not(.stale) .bill, .advice")) == ["$22.07"]
}

test "a link with nothing about a parcel opens on the example" {
  expect form_values(open_tab("/?from=newsletter")) == ["22.2", "14", "8", "4.2", "midway"]
}

const goods_query = "a=25&b=16&c=14&lb=32&ga=11&gb=20.5&gc=10&pad=0.75&zone=midway"

fn goods_values(tab: BrowserTab) -> List<Text> {
  ["Goods side A", "Goods side B", "Goods side C", "Padding"].map(field => tab.value(field))
}

test "the address carries the goods and their padding" {
  tab = open_tab("/")
  type_parcel(tab, "25", "16", "14", "32")
  type_goods(tab, "11", "20.5", "10", "0.75")
  wait(1s)
  expect tab.address() == "/?{goods_query}"
  expect goods_values(open_tab(tab.address(), browser: "friend")) == ["11", "20.5", "10", "0.75"]
}

test "a link from before there were goods has none, and a padding typed alone outlasts a reload" {
  tab = open_tab("/?a=5&b=6&c=4&lb=2&zone=remote")
  expect goods_values(tab) == ["", "", "", "1"]
  tab.type("Padding", "2")
  wait(1s)
  tab.reload()
  expect goods_values(tab) == ["", "", "", "2"]
  expect tab.texts(css(".results:not(.stale) .bill, .advice")) == ["$11.01"]
}

test "a mistaken padding outlasts a reload, and has no complaint until there are goods" {
  tab = open_tab("/")
  tab.type("Padding", "x")
  wait(1s)
  tab.reload()
  expect tab.address() == "/?a=22.2&b=14&c=8&lb=4.2&ga=&gb=&gc=&pad=x&zone=midway"
  expect tab.value("Padding") == "x"
  expect tab.texts(css(".results:not(.stale) .bill, .advice")) == ["$22.07"]

  tab.type("Goods side A", "5")
  expect tab.texts(css(".advice")) == [
    "Goods side B is needed.",
    "Goods side C is needed.",
    "Padding has to be a number with up to two decimals, such as 0.25.",
  ]
}

test "a link with goods is priced only when all of it has arrived" {
  set_time_limit(120s)
  size = each(1..=goods_query.size)
  tab = open_tab("/?{goods_query.first_bytes(size)}")
  expect (tab.count(css(".results.stale")) == 0) == (size == goods_query.size)
  expect has_figures(tab) == (size == goods_query.size)
}

test "a link that has lost its padding, or a side of its goods, asks for just that" {
  (lost, label) = each(
    ("ga=11&", "Goods side A"),
    ("gb=20.5&", "Goods side B"),
    ("gc=10&", "Goods side C"),
    ("pad=0.75&", "Padding"),
  )

  tab = open_tab("/?{goods_query.replace(lost, "")}")
  expect tab.texts(css(".results:not(.stale) .bill, .advice")) == ["{label} is needed."]
}
