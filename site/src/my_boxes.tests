import test_tabs { BrowserTab, css, open_tab, wait }
import ./helpers { change_rate, change_rates, type_goods, type_parcel }

with test_tabs

fn keep(tab: BrowserTab, a: Int, b: Int, c: Int) {
  type_parcel(tab, "{a}", "{b}", "{c}", "2")
  tab.click("Keep this box")
}

fn sizes(tab: BrowserTab) -> List<Text> { tab.texts(css("#my-boxes .size")) }

fn ranked_boxes(tab: BrowserTab) -> List<Text> {
  tab.texts(css("#my-boxes tbody td"))
    .chunks(4)
    .map(row => row.filter(cell => cell != "").join(", "))
}

// One box's part of the saved list. Its sides are text, so that they can be damaged.
fn box_json(length: Str, width: Str = "4", height: Str = "3") -> Text {
  `{"length":` + length + `,"width":` + width + `,"height":` + height + "}"
}

// Saves a list as another tab would, whatever is in it.
fn store_boxes(tab: BrowserTab, boxes: [Text], is_heard: Bool = true) {
  tab.store(:local, "boxes", `{"boxes":[` + boxes.join(",") + "]}", is_heard: is_heard)
}

// How the page lists a `box_json` that has the usual width and height.
fn size_of(length: Int) -> Text { "{length} × 4 × 3 in" }

fn stocked_tab() -> BrowserTab {
  tab = open_tab("/")
  for (a, b, c) in [
    (12, 12, 12), (12, 9, 8), (24, 8, 6), (10, 10, 10), (14, 10, 6), (110, 10, 10), (6, 14, 10),
  ] {
    keep(tab, a, b, c)
  }

  tab
}

test "a double click keeps a first box, which is said to be added until the sides change" {
  tab = open_tab("/")
  expect tab.texts(css("#my-boxes header p"))
    == ["Press “Keep this box” for each size that you stock, and compare them here."]

  tab.double_click("Keep this box")
  expect tab.texts(css(".keep small, #my-boxes header p"))
    == ["Added to My boxes.", "1 of 20, cheapest first at this weight and zone."]

  tab.type("Side A", "23")
  expect not tab.is_visible("Added to My boxes.")
}

test "kept boxes outlast a reload, and are ranked for the goods" {
  tab = stocked_tab()
  expect sizes(tab).size == 6
  tab.reload()
  type_parcel(tab, "16", "12", "10", "2")
  expect tab.count(css("#my-boxes .badge")) == 0

  type_goods(tab, "9", "6", "4", "1")
  expect tab.texts(css(".bill, .snug-sides, .snug b")) == ["$15.52", "11 × 8 × 6 in", "$8.15"]
  expect ranked_boxes(tab) == [
    "14 × 10 × 6 in Best of your boxes, $9.89, Magpie Post, Use this box",
    "12 × 9 × 8 in, $9.89, Magpie Post, Use this box",
    "12 × 12 × 12 in, $14.44, Magpie Post, Use this box",
    "24 × 8 × 6 in, $15.45, Jackrabbit Express, Use this box",
    "10 × 10 × 10 in, Too small",
    "110 × 10 × 10 in, Refused",
  ]
}

test "each row's button gets that row's price, changes just the sides, and can be undone" {
  tab = stocked_tab()
  rest = "lb=2&ga=9&gb=6&gc=4&pad=1&zone=midway"
  tab.visit("/?a=16&b=12&c=10&{rest}")
  for row in tab.texts(css("#my-boxes tbody td"))[..16].chunks(4) {
    size = row[0].replace(" Best of your boxes", "")
    tab.click("Use this box, {size}")
    wait(1s)
    expect tab.texts(css(".bill, .winner")) == row[1..3]
    [a, _, b, _, c, _] = size.words().list() else panic("a size has three sides")
    expect tab.address() == "/?a={a}&b={b}&c={c}&{rest}"
    tab.click("Undo trims")
    expect tab.texts(css(".bill")) == ["$15.52"]
  }
}

test "the list follows the weight, the zone and the rates, and names carriers that tie" {
  tab = open_tab("/")
  keep(tab, 5, 6, 4)
  expect ranked_boxes(tab) == ["6 × 5 × 4 in, $7.06, Magpie Post, Use this box"]
  tab.type("Weight", "35")
  tab.type("Destination", "Zone 1: Same city")
  expect ranked_boxes(tab) == ["6 × 5 × 4 in, $20.32, Jackrabbit Express, Use this box"]

  // 0.89 + 35 × 0.53 is 19.44, and 4.53% of that is 0.88.
  change_rates(tab, :magpie, [("Zone 1 base ($)", "0.89"), ("Fuel surcharge (%)", "4.53")])
  expect ranked_boxes(tab)
    == ["6 × 5 × 4 in, $20.32, Magpie Post or Jackrabbit Express, Use this box"]
}

test "keeping takes the sides that are in the form, and needs nothing else" {
  tab = open_tab("/?a=5&b=6")
  expect tab.is_disabled("Keep this box")
  tab.type("Side C", "4")
  tab.click("Keep this box")
  tab.click("Duvet")
  expect sizes(tab) == ["6 × 5 × 4 in"]
}

test "a 21st box is refused with a reason, until another is removed" {
  set_time_limit(120s)
  tab = open_tab("/")
  for length in 1..=20 { keep(tab, length, 1, 1) }
  expect tab.texts(css(".keep small")) == ["Added to My boxes."]
  keep(tab, 1, 1, 20)
  expect tab.texts(css(".keep small")) == ["Already in My boxes."]

  reason = "You can keep up to 20 boxes. Remove one first."
  keep(tab, 21, 1, 1)
  expect tab.is_visible(reason) and sizes(tab).size == 20
  tab.click("Remove 1 × 1 × 1 in")
  expect not tab.is_visible(reason)
  tab.click("Keep this box")
  expect sizes(tab) == List.filled_by(20, i => "{i + 2} × 1 × 1 in")
}

test "a double click removes one box, and the focus stays with the list" {
  tab = open_tab("/")
  for length in 1..=2 { keep(tab, length, 1, 1) }
  tab.double_click("Remove 1 × 1 × 1 in")
  expect sizes(tab) == ["2 × 1 × 1 in"]
  tab.click("Remove 2 × 1 × 1 in")
  expect sizes(tab) == [] and tab.is_focused(css("#my-boxes"))
}

test "two tabs keep each other's boxes, and don't bring back one that's been removed" {
  (first, second) = (open_tab("/"), open_tab("/"))
  keep(first, 1, 1, 1)
  keep(second, 2, 2, 2)
  first.click("Remove 1 × 1 × 1 in")
  keep(second, 3, 3, 3)
  expect sizes(first) == ["2 × 2 × 2 in", "3 × 3 × 3 in"] and sizes(second) == sizes(first)
}

test "a tab that hasn't yet heard of another's box doesn't lose it" {
  tab = open_tab("/")
  keep(tab, 2, 2, 2)
  type_parcel(tab, "3", "3", "3", "2")
  store_boxes(tab, [box_json("2", "2", "2"), box_json("1", "1", "1")], is_heard: false)
  tab.click(each("Keep this box", "Remove 2 × 2 × 2 in"))
  tab.reload()
  expect sizes(tab).has("1 × 1 × 1 in")
}

test "a damaged list is set aside with a warning, and leaves the saved rates alone" {
  tab = open_tab("/")
  change_rate(tab, :magpie, "Length fee ($)", "0")
  saved_rates = tab.stored(:local, "rates")

  store_boxes(tab, [each("damaged", box_json("0", "0", "0"), box_json("1", "2", "3"))])
  tab.reload()
  expect tab.texts(css(".bill, .alert")) == ["$18.56", "Your saved list of boxes couldn't be read."]

  tab.click("Keep this box")
  expect sizes(tab) == ["22.2 × 14 × 8 in"] and tab.count(css(".alert")) == 0
  expect tab.stored(:local, "rates") == saved_rates
}

test "a list that can't be read at all is saved afresh only at the next real change" {
  tab = open_tab("/")
  keep(tab, 5, 4, 3)
  tab.store(:local, "boxes", "damaged")
  keep(tab, 5, 4, 3)
  expect tab.stored(:local, "boxes") == "damaged" and tab.count(css(".alert")) == 1

  keep(tab, 6, 4, 3)
  tab.reload()
  expect sizes(tab) == [size_of(5), size_of(6)] and tab.count(css(".alert")) == 0
}

const some_unread = "Some of your saved boxes couldn't be read."

test "one damaged box is left out with a warning, until a box is kept or removed" {
  set_time_limit(120s)
  tab = open_tab("/")
  for length in 5..=24 { keep(tab, length, 4, 3) }
  tab.click("Desk lamp")
  wait(1s)
  whole = tab.stored(:local, "boxes") else panic("the boxes were saved")
  tab.store(:local, "boxes", whole.replace(`"length":12`, `"length":0`))
  if each(false, true) { tab.reload() }
  var listed = List.filled_by(20, i => size_of(i + 5)).filter(size => size != size_of(12))
  expect sizes(tab) == listed and tab.texts(css(".alert")) == [some_unread]

  if each(false, true) {
    tab.click("Keep this box")
    listed.push("22.2 × 14 × 8 in")
  } else {
    tab.click("Remove 5 × 4 × 3 in")
    listed.remove(0)
  }

  expect sizes(tab) == listed and tab.count(css(".alert")) == 0
  tab.reload()
  expect sizes(tab) == listed and tab.count(css(".alert")) == 0
}

test "a repeat or a broken box is left out, and keeping any box ends the warning" {
  set_time_limit(120s)
  tab = open_tab("/")
  for length in 5..=7 { keep(tab, length, 4, 3) }
  store_boxes(tab, [box_json("5"), box_json("6"), box_json(each("5", "x"))])
  expect sizes(tab) == [size_of(5), size_of(6)] and tab.texts(css(".alert")) == [some_unread]

  // One of these is listed already, and the other puts back just what was there before.
  length = each(6, 7)
  keep(tab, length, 4, 3)
  expect tab.count(css(".alert")) == 0
  tab.reload()
  expect sizes(tab) == List.filled_by(length - 4, i => size_of(i + 5))
  expect tab.count(css(".alert")) == 0
}

test "a refused 21st box doesn't end the warning" {
  tab = open_tab("/")
  store_boxes(tab, [box_json("0")] + List.filled_by(20, i => box_json("{i + 5}")))
  tab.click("Keep this box")
  expect tab.texts(css(".keep small, .alert"))
    == ["You can keep up to 20 boxes. Remove one first.", some_unread]

  tab.reload()
  expect sizes(tab) == List.filled_by(20, i => size_of(i + 5))
  expect tab.texts(css(".alert")) == [some_unread]
}

test "of more than 20 saved boxes, the first 20 that can be read are listed" {
  tab = open_tab("/")
  store_boxes(tab, [box_json("0"), box_json("26")] + List.filled_by(22, i => box_json("{26 - i}")))
  expect sizes(tab) == List.filled_by(20, i => size_of(i + 7))
  expect tab.texts(css(".alert")) == [some_unread]
}

test "a tab that hasn't yet heard of the damage keeps the other boxes too" {
  tab = open_tab("/")
  keep(tab, 5, 4, 3)
  type_parcel(tab, "8", "4", "3", "2")
  store_boxes(tab, [box_json("5"), box_json("0"), box_json("7")], is_heard: false)
  tab.click("Keep this box")
  expect sizes(tab) == [size_of(5), size_of(7), size_of(8)] and tab.count(css(".alert")) == 0
}

test "a box that couldn't be saved isn't said to have been added, and can be tried again" {
  tab = open_tab("/")
  tab.set_storage_full(true)
  tab.click("Keep this box")
  expect tab.texts(css(".keep small")) == ["This browser couldn't save your boxes."]

  tab.set_storage_full(false)
  tab.click("Keep this box")
  tab.reload()
  expect sizes(tab) == ["22.2 × 14 × 8 in"]
}

test "a full list, with the smallest and largest goods, fits a phone, a tablet and a laptop" {
  set_time_limit(120s)
  tab = open_tab("/")
  store_boxes(tab, List.filled_by(20, i => box_json("{20 + i * 9}.25", "14.25", "10.25")))
  for width in [340, 768, 1130] {
    tab.resize(width, 800)
    for (side, padding) in [("0.01", "0"), ("998.99", "12")] {
      type_goods(tab, side, side, side, padding)
      expect sizes(tab).size == 20
      expect not tab.overflows_horizontally(css("html, .snug, #my-boxes td"))
    }
  }
}
