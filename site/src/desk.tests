import test_tabs { css, open_tab, wait }
import ./helpers { type_parcel }

with test_tabs

test "the address carries the parcel to another browser" {
  tab = open_tab("/")
  type_parcel(tab, "5", "6", "4", "2")
  tab.type("Destination", "Zone 5: Islands and outposts")
  wait(1s)
  expect tab.address() == "/?a=5&b=6&c=4&lb=2&zone=remote"

  friend = open_tab(tab.address(), browser: "friend")
  expect friend.value("Side B") == "6" and friend.texts(css(".bill")) == ["$11.01"]
}

test "a half-filled form outlasts a reload as it was" {
  tab = open_tab("/")
  type_parcel(tab, "", "6&c=9", "4", "2")
  wait(1s)
  tab.reload()
  expect ["Side A", "Side B", "Side C"].map(side => tab.value(side)) == ["", "6&c=9", "4"]
}

test "a link that's cut short asks for the rest" {
  tab = open_tab("/?a=5&b=6&c=4")
  expect tab.texts(css(".advice")) == ["Weight is needed."]
  expect tab.count(css(".results.stale")) == 1
}

test "a link that's cut short in its zone isn't priced for some other zone" {
  tab = open_tab("/?a=5&b=6&c=4&lb=2&zone=remo")
  expect tab.texts(css(".results:not(.stale) .bill")) == []
  expect tab.texts(css(".advice")) == ["Destination is needed."]

  tab.type("Destination", "Zone 5: Islands and outposts")
  expect tab.texts(css(".results:not(.stale) .bill, .advice")) == ["$11.01"]
}
