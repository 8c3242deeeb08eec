import test_tabs { BrowserTab, css, open_tab }
import ./helpers { change_rates, type_parcel }

with test_tabs

fn drawn(tab: BrowserTab, shape: Str, attribute: Str) -> Text {
  text = tab.attribute(css("[data-carrier=magpie] {shape}"), attribute) else panic("it's not there")
  (text.to_float() else panic("it's not a number")).to_fixed(1)
}

test "each ruler gives the size, its margin and its lines" {
  tab = open_tab("/")
  expect tab.texts(css("[data-carrier=magpie] .size"))
    == ["Length 22.5 in", "Girth 44 in", "Weight 4.2 lb"]
  expect tab.texts(css("[data-carrier=magpie] .margin"))
    == ["0.5 in into fee", "8 in to spare", "35.8 lb to spare"]
  expect tab.texts(css("[data-carrier=magpie] .legend span"))
    == ["$4.50 over 22 in", "Limit 42 in", "$7.00 over 52 in", "Limit 72 in", "Limit 40 lb"]
  expect tab.texts(css("[data-carrier=jackrabbit] .legend span"))
    == ["$16.00 over 48 in", "Limit 84 in", "$22.00 over 105 in", "Limit 130 in", "Limit 70 lb"]
  expect tab.texts(css("[data-carrier=tortoise] .legend span"))
    == ["$12.00 over 60 in", "Limit 108 in", "$28.00 over 130 in", "Limit 165 in", "Limit 150 lb"]
  expect tab.texts(css("[data-carrier=jackrabbit] .size"))[1] == "Length + girth 67 in"
  expect tab.texts(css("[data-tone=fee] .size")) == ["Length 22.5 in"]
  expect tab.count(css("[data-carrier=jackrabbit] [data-limit=girth] .piece")) == 5
}

test "the box and the lines are drawn to one scale" {
  tab = open_tab("/")

  // The limit of 42 inches is at 252, so an inch is 6.
  expect drawn(tab, "[data-limit=length] .piece", "width") == "135.0"
  expect drawn(tab, "[data-limit=length] .fee-line", "x1") == "132.0"
  expect drawn(tab, "[data-limit=length] .fee-zone", "width") == "120.0"
  expect drawn(tab, "[data-limit=length] .limit-line", "x1") == "252.0"

  // Here an inch is 3.5, and the last face starts after 14 + 8 + 14 of them.
  expect drawn(tab, "[data-limit=girth] rect:last-of-type", "x") == "126.0"
  expect drawn(tab, "[data-limit=girth] rect:last-of-type", "width") == "28.0"
  expect drawn(tab, "[data-limit=weight] .piece", "width") == "26.5"
}

test "a box that's over a limit is drawn past it" {
  tab = open_tab("/")
  type_parcel(tab, "63", "13", "13", "50")
  expect tab.texts(css("[data-carrier=magpie] .margin"))
    == ["21 in over limit", "0 in to spare", "10 lb over limit"]
  expect drawn(tab, "[data-limit=length] .piece", "width") == "252.0"
  expect drawn(tab, "[data-limit=length] .limit-line", "x1") == "168.0"
  expect tab.texts(css("[data-tone=refused] .size")) == ["Length 63 in", "Weight 50 lb"]

  tab.type("Side A", "42")
  expect tab.texts(css("[data-carrier=magpie] .margin"))[0] == "20 in into fee"
}

test "a fee that can't be charged isn't drawn" {
  tab = open_tab("/")
  change_rates(tab, :magpie, [("Length fee ($)", "0"), ("Girth fee over (in)", "80")])
  expect tab.count(css("[data-carrier=magpie] .fee-zone")) == 0
  expect tab.texts(css("[data-carrier=magpie] .margin"))[..2]
    == ["19.5 in to spare", "28 in to spare"]
}
