import test_tabs { css, open_tab }
import ./helpers { change_rates, step_choice, type_parcel }
import ./samples { Sample }

with test_tabs

test "each carrier's price is set against the cheapest" {
  tab = open_tab("/")
  expect tab.texts(css(".standing strong")) == ["$23.26", "$22.07", "$25.50"]
  expect tab.texts(css(".rank")) == ["$1.19 more", "Cheapest", "$3.43 more"]
}

test "the working goes from the sides to the billable weight" {
  tab = open_tab("/")
  expect tab.texts(css("article .sides"))
    == ["22.5 × 14 × 8 in", "23 × 14 × 8 in", "22.2 × 14 × 8 in"]
  expect tab.texts(css(".greater .figure")) == ["15.19 lb", "18.54 lb", "11.06 lb"]
  expect tab.texts(css(".billable")) == ["15.25 lb billable", "19 lb billable", "11.5 lb billable"]
  expect tab.texts(css("[data-carrier=magpie] h4")) == [
    "Take each side up to the half inch",
    "Divide 2520 cubic inches by 166",
    "Round the greater up to the quarter pound",
    "Round each charge to the nearest cent",
  ]
  expect tab.texts(css("[data-carrier=jackrabbit] h4")) == [
    "Take each side up to the inch",
    "Divide 2576 cubic inches by 139",
    "Round the greater up to the pound",
    "Round each charge up to the cent",
  ]
  expect tab.texts(css("[data-carrier=tortoise] h4")) == [
    "Take each side as measured",
    "Divide 2486.4 cubic inches by 225",
    "Round the greater up to the half pound",
    "Round only the total, up to 5 cents",
  ]

  tab.click("Kettlebell")
  expect tab.texts(css(".greater :first-child")) == ["Actual", "Actual", "Actual"]
}

test "a receipt lists the charges that apply, and what each is based on" {
  tab = open_tab("/")
  expect tab.texts(css("[data-carrier=magpie] dt")) == [
    "Base zone 3",
    "Weight 15.25 lb × $0.83",
    "Length fee over 22 in",
    "Fuel 4.5% of the above",
    "Total",
  ]
  expect tab.texts(css("[data-carrier=magpie] dd"))
    == ["$5.10", "$12.66", "$4.50", "$1.00", "$23.26"]

  // 54 × 30 × 8 / 139 is billed as 94 pounds, and 12.25% of 101.91 is 12.484.
  tab.click("Bicycle")
  tab.type("Side B", "8")
  expect tab.texts(css("[data-carrier=jackrabbit] dt"))[2..4]
    == ["Length fee over 48 in", "Girth fee over 105 in"]
  expect tab.texts(css("[data-carrier=jackrabbit] dd"))
    == ["$8.45", "$55.46", "$16.00", "$22.00", "$12.49", "$114.40"]
}

test "a receipt with all six lines has each amount beside its name" {
  tab = open_tab("/")
  type_parcel(tab, "108", "22", "5", "24")
  expect tab.texts(css("[data-carrier=tortoise] :is(dt, dd)")) == [
    "Base zone 3", "$18.00",
    "Weight 53 lb × $0.49", "$25.97",
    "Length fee over 60 in", "$12.00",
    "Girth fee over 130 in", "$28.00",
    "Fuel 7.75% of the above", "$6.51",
    "Rounding of the total", "$0.02",
    "Total", "$90.50",
  ]
}

test "a total that's rounded below its lines lists a cent off" {
  tab = open_tab("/")
  type_parcel(tab, "4", "4", "4", "1.5")
  change_rates(tab, :magpie, [
    ("Fuel surcharge (%)", "8"),
    ("3. Money", "only the total, to the nearest cent"),
  ])

  // 6.345 × 1.08 = 6.8526.
  expect tab.texts(css("[data-carrier=magpie] dd"))
    == ["$5.10", "$1.25", "$0.51", "−$0.01", "$6.85"]
}

fn cents(shown: Str) -> Int {
  shown.replace("$", "").replace(".", "").replace("−", "-").to_int() else panic("it isn't money")
}

test "the lines on the page add up to the totals on the page" {
  tab = open_tab("/")
  for sample in Sample.all {
    tab.click(sample.label)
    for carrier in Carrier.all {
      lines = tab.texts(css("[data-carrier={carrier.name}] .charge dd"))
      total = tab.texts(css("[data-carrier={carrier.name}] .total dd"))
      expect lines.sum(line => cents(line)) == total.sum(line => cents(line))
    }
  }
}

test "a carrier that refuses gives every reason, and no price" {
  tab = open_tab("/")
  type_parcel(tab, "43", "4", "4", "41")
  expect tab.texts(css("[data-carrier=magpie] .standing")) == ["Refused"]
  expect tab.texts(css(".reason")) == ["It's over the length limit.", "It's over the weight limit."]
  expect tab.texts(css(".cheapest h2")) == ["Jackrabbit Express"]
}

test "a parcel that's over one limit is refused for just that one" {
  tab = open_tab("/")
  for (length, height, weight, limit) in [
    ("42.01", "16", "40", "length"),
    ("42", "16.01", "40", "girth"),
    ("42", "16", "40.01", "weight"),
  ] {
    type_parcel(tab, length, "20", height, weight)
    expect tab.texts(css(".reason")) == ["It's over the {limit} limit."]
    expect tab.attribute(css("[data-tone=refused]"), "data-limit") == limit
  }
}

test "each carrier gives the smallest trim for its own price" {
  tab = open_tab("/")

  // Jackrabbit bills 22 × 14 × 8 as 18 pounds, so it's 8.45 + 10.62, and 2.34 for fuel.
  expect tab.texts(css(".own-trim")) == [
    "$18.34 with 0.2 in off the 22.2 in side",
    "$21.41 with 0.2 in off the 22.2 in side",
    "$25.25 with 0.04 in off the 8 in side",
  ]

  tab.click("Kettlebell")
  expect tab.texts(css(".own-trim"))[0] == "No trim to one side helps"
}

test "each carrier's own trim is rounded to the step" {
  tab = open_tab("/")
  tab.type(step_choice, "1 in")
  expect tab.texts(css(".own-trim")) == [
    "$18.12 with 1 in off the 22.2 in side",
    "$20.75 with 1 in off the 8 in side",
    "$24.70 with 1 in off the 8 in side",
  ]
}

test "the two weights' bars are in proportion" {
  tab = open_tab("/")
  greater = tab.attribute(css("[data-carrier=magpie] .greater .bar"), "style") else ""
  lesser = tab.attribute(css("[data-carrier=magpie] :not(.greater) > .bar"), "style") else ""

  // 4.2 is 27.6% of 15.19.
  expect greater.contains("width: 100%") and lesser.contains("width: 27%")
}

test "a receipt names the rates of the chosen zone" {
  tab = open_tab("/")
  tab.type("Destination", "Zone 4: Coast to coast")
  expect tab.texts(css("[data-carrier=magpie] dt"))[..2]
    == ["Base zone 4", "Weight 15.25 lb × $1.14"]
}
