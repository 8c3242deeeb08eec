import test_tabs { BrowserTab, css, open_tab }
import ./helpers { change_rate }

with test_tabs

const edit_magpie = "Edit rates for Magpie Post"
const standard_prices: List<Text> = ["$23.26", "$22.07", "$25.50"]

fn prices(tab: BrowserTab) -> List<Text> { tab.texts(css(".standing strong")) }

test "an edit is previewed, saved and kept after a reload" {
  tab = open_tab("/")
  tab.click(edit_magpie)
  tab.type("Length fee ($)", "0")

  // 5.10 + 12.66, and 0.80 for fuel.
  expect tab.is_visible("Your parcel would cost $18.56.")
  expect prices(tab) == standard_prices
  tab.click("Save rates")
  tab.reload()
  expect prices(tab) == ["$18.56", "$22.07", "$25.50"]
  expect tab.texts(css(".winner, .badge")) == ["Magpie Post", "Edited"]
}

test "each field changes the part of the card that it names" {
  tab = open_tab("/")
  for (field, text, outcome) in [
    ("Zone 3 base ($)", "6.10", "cost $24.31"),
    ("Zone 3 per lb ($)", "1", "cost $25.97"),
    ("Zone 4 base ($)", "99", "cost $23.26"),
    ("Cubic inches per pound", "252", "cost $18.71"),
    ("Weight limit (lb)", "4", "be refused"),
    ("Fuel surcharge (%)", "0", "cost $22.26"),
    ("Length fee over (in)", "22.5", "cost $18.56"),
    ("Length limit (in)", "22", "be refused"),
    ("Girth fee over (in)", "43", "cost $30.58"),
    ("Girth limit (in)", "43", "be refused"),
    ("Girth is judged as", "Length + girth", "cost $30.58"),
    ("1. Sides", "as measured", "cost $23.04"),
    ("2. Billable weight", "up to the pound", "cost $23.91"),
    ("3. Money", "only the total, up to 5 cents", "cost $23.30"),
  ] {
    tab.click(edit_magpie)
    tab.type(field, text)
    expect tab.texts(css("output")) == ["Your parcel would {outcome}."]
    tab.click("Cancel")
  }

  expect prices(tab) == standard_prices
}

test "a new girth fee is charged, and only to a parcel that's over its line" {
  tab = open_tab("/")
  tab.click("Duvet")
  expect prices(tab)[0] == "$30.21"
  tab.click(edit_magpie)
  tab.type("Girth fee ($)", "2.35")

  // Its girth is 53 inches. 5.10 + 16.81 + 2.35, and 1.09 for fuel.
  expect tab.is_visible("Your parcel would cost $25.35.")
  tab.click("Save rates")
  expect tab.texts(css("[data-carrier=magpie] dt"))[2] == "Girth fee over 52 in"
  expect tab.texts(css("[data-carrier=magpie] dd"))
    == ["$5.10", "$16.81", "$2.35", "$1.09", "$25.35"]

  tab.click("Desk lamp")
  expect prices(tab) == standard_prices
}

test "each zone's two rates are saved for that zone, and for that carrier alone" {
  tab = open_tab("/")
  tab.click("Edit rates for Jackrabbit Express")
  for number in 1..=5 {
    tab.type("Zone {number} base ($)", "2{number}")
    tab.type("Zone {number} per lb ($)", "{number}")
  }

  tab.click("Save rates")
  tab.reload()

  // The lamp is billed as 19 pounds, so it's 23 + 57, and 9.80 for fuel.
  expect prices(tab) == ["$23.26", "$89.80", "$25.50"]
  for i, zone in Zone.all {
    number = i + 1
    tab.type("Destination", "Zone {number}: {zone.label}")
    expect tab.texts(css("[data-carrier=jackrabbit] dd"))[..2]
      == ["$2{number}.00", "${19 * number}.00"]
  }
}

test "the trims, their chart and the price before them all follow edited rates" {
  tab = open_tab("/")
  change_rate(tab, :magpie, "Zone 3 base ($)", "3.10")

  // 3.10 + 12.66 + 4.50 comes to $21.17 with fuel, and 3.10 + 12.45 to $16.25.
  expect tab.texts(css(".headline")) == ["Take 0.2 in off the 22.2 in side and save $4.92."]
  expect tab.texts(css(".own-trim"))[0] == "$16.25 with 0.2 in off the 22.2 in side"
  expect tab.texts(css(".staircase .price"))[0] == "$21.17"
  tab.click("Try this trim")
  expect tab.texts(css(".bill, .so-far span")) == ["$16.25", "It was $21.17 at 22.2 × 14 × 8 in."]
}

test "the reason that no trim helps follows edited rates" {
  tab = open_tab("/")
  tab.type("Weight", "250")
  expect tab.is_visible("It's too heavy for every carrier. Try splitting it in two.")
  change_rate(tab, :tortoise, "Weight limit (lb)", "250")
  expect tab.is_visible("You're already paying for its actual weight, and not for air.")

  // 20 × 16 × 10 / 640 is exactly the duvet's 5 pounds.
  tab.click("Duvet")
  tab.type("Side C", "10")
  change_rate(tab, :magpie, "Cubic inches per pound", "640")
  expect tab.is_visible("You're already paying for its actual weight, and not for air.")
}

test "a card with a mistake can't be saved, and can be discarded" {
  tab = open_tab("/")
  for (field, text) in [
    ("Cubic inches per pound", "0"),
    ("Girth fee ($)", "-1"),
    ("Zone 1 base ($)", ""),
  ] {
    change_rate(tab, :magpie, field, text)
    expect tab.is_visible("A field is blank or isn't valid.")
    tab.press("escape")
    tab.click("Discard")
    expect prices(tab) == standard_prices and tab.count(css("dialog, .badge")) == 0
  }
}

test "lowering the cheapest carrier's limit passes the title on" {
  tab = open_tab("/")
  change_rate(tab, :jackrabbit, "Length limit (in)", "22")
  expect tab.texts(css(".bill, .winner")) == ["$23.26", "Magpie Post"]
}

test "carriers that tie are both named" {
  tab = open_tab("/")

  // 3.96 + 12.66 + 4.50, and 0.95 for fuel.
  change_rate(tab, :magpie, "Zone 3 base ($)", "3.96")
  expect tab.is_visible("Tied for cheapest")
  expect tab.texts(css(".winner")) == ["Magpie Post or Jackrabbit Express"]
  expect tab.texts(css(".rank")) == ["Cheapest", "Cheapest", "$3.43 more"]
}

test "the standard rates can be put back" {
  tab = open_tab("/")
  for carrier in Carrier.all {
    change_rate(tab, carrier, "Fuel surcharge (%)", "50")
    tab.click("Edit rates for {carrier.title}")
    tab.type("Girth fee ($)", "oops")
    tab.click("Fill in standard rates")
    tab.click("Save rates")
    expect prices(tab) == standard_prices and tab.count(css("dialog, .badge")) == 0
  }
}

test "tabs that edit at the same time keep each other's changes" {
  (first, second) = (open_tab("/"), open_tab("/"))
  first.click(edit_magpie)
  first.type("Length fee ($)", "0")
  change_rate(second, :jackrabbit, "Fuel surcharge (%)", "0")
  change_rate(second, :magpie, "Fuel surcharge (%)", "0")

  // The first press only points out what the other tab changed on this card.
  first.click("Save rates")
  expect prices(first)[0] == "$22.26"
  first.click("Save rates")
  expect prices(first) == ["$17.76", "$19.66", "$25.50"] and prices(second) == prices(first)
}

test "a saved card that breaks the rules is set aside, with a warning" {
  tab = open_tab("/")
  change_rate(tab, :magpie, "Cubic inches per pound", "252")
  whole = tab.stored(:local, "rates") else panic("the rates were saved")
  tab.store(:local, "rates", whole.replace("252", "0"))
  tab.reload()
  expect prices(tab) == standard_prices
  expect tab.is_visible("Your saved rates couldn't be read, so these are the standard ones.")
}

test "a reload doesn't drop a half-edited card without asking" {
  tab = open_tab("/")
  tab.click(edit_magpie)
  tab.type("Length fee ($)", "0")
  tab.reload()
  expect tab.browser_messages() == ["Leave site?"]
}

type Edit = nothing | number | mistake | choice | standard_rates
type WayOut = reload | other_address | escape

test "every way out but Cancel and Save asks first, just when there's an edit to lose" {
  (made, way_out) = (each(Edit.all), each(WayOut.all))
  tab = open_tab("/")
  change_rate(tab, :magpie, "Fuel surcharge (%)", "0")
  tab.click(edit_magpie)
  match made {
    :nothing => {}
    :number => tab.type("Zone 5 base ($)", "1")
    :mistake => tab.type("Girth fee ($)", "x")
    :choice => tab.type("1. Sides", "as measured")
    :standard_rates => tab.click("Fill in standard rates")
  }

  match way_out {
    :reload => tab.reload()
    :other_address => tab.visit("/?a=5")
    :escape => tab.press("escape")
  }

  was_asked = tab.browser_messages() == ["Leave site?"] or tab.is_visible("Discard your changes?")
  expect was_asked == (made is not :nothing)
}

test "an edit outlasts any number of Escapes, and can still be saved" {
  tab = open_tab("/")
  tab.click(edit_magpie)
  tab.type("Length fee ($)", "0")
  for _ in 0..7 { tab.press("escape") }
  tab.click("Keep editing")
  tab.click("Save rates")
  expect prices(tab)[0] == "$18.56"
}

test "nothing is asked at Cancel or Save, or afterward" {
  tab = open_tab("/")
  tab.click(edit_magpie)
  tab.type("Length fee ($)", "0")
  tab.click(each("Cancel", "Save rates"))
  expect tab.count(css("dialog")) == 0
  tab.reload()
  expect tab.browser_messages() == []
}

test "tabs that edit different zones of one card keep both changes" {
  (first, second) = (open_tab("/"), open_tab("/"))
  first.click(edit_magpie)
  first.type("Zone 2 base ($)", "2")
  change_rate(second, :magpie, "Zone 3 base ($)", "3")
  first.click("Save rates")
  expect not first.is_visible("Keep mine")
  first.click("Save rates")

  second.click(edit_magpie)
  expect [second.value("Zone 2 base ($)"), second.value("Zone 3 base ($)")] == ["2.00", "3.00"]
}

fn number_fields() -> List<Text> {
  zones =
    Zone.all.flat_map(zone => ["Zone {zone.number()} base ($)", "Zone {zone.number()} per lb ($)"])
  rules = ["Length", "Girth"].flat_map(name => [
    "{name} fee ($)",
    "{name} fee over (in)",
    "{name} limit (in)",
  ])
  zones + rules + ["Cubic inches per pound", "Weight limit (lb)", "Fuel surcharge (%)"]
}

test "however two tabs share out a card's numbers, every change is kept" {
  set_time_limit(120s)

  // One bit of a field's position picks its tab, so any two fields are apart in some run.
  bit = each(0..5)
  (tabs, typed) = ([open_tab("/"), open_tab("/")], ["77", "88"])
  for tab in tabs { tab.click(edit_magpie) }
  for i, field in number_fields() {
    owner = (i >> bit) & 1
    tabs[owner].type(field, typed[owner])
  }

  tabs[0].click("Save rates")
  for _ in 0..2 { tabs[1].click("Save rates") }
  tabs[0].click(edit_magpie)
  for i, field in number_fields() {
    expect tabs[0].value(field).replace(".00", "") == typed[(i >> bit) & 1]
  }
}

test "tabs that change the very same rate are asked which to keep" {
  (first, second) = (open_tab("/"), open_tab("/"))
  first.click(edit_magpie)
  first.type("Zone 3 base ($)", "6.10")
  change_rate(second, :magpie, "Zone 3 base ($)", "3.10")
  first.click("Save rates")
  (answer, kept) = each(("Keep mine", "$24.31"), ("Use theirs", "$21.17"))
  first.click(answer)
  first.click("Save rates")
  expect prices(second)[0] == kept
}

test "a page that's open when its saved rates are damaged doesn't call its prices standard" {
  tab = open_tab("/")
  change_rate(tab, :magpie, "Cubic inches per pound", "252")
  tab.store(:local, "rates", "damaged")
  expect prices(tab)[0] == "$18.71"
  expect tab.texts(css(".alert"))
    == ["Your saved rates couldn't be read, so these are the last ones that could be."]
}

test "damaged rates are saved afresh only at the next real change" {
  tab = open_tab("/")
  change_rate(tab, :magpie, "Cubic inches per pound", "252")
  tab.store(:local, "rates", "damaged")
  change_rate(tab, :magpie, "Cubic inches per pound", "252")
  expect tab.stored(:local, "rates") == "damaged" and tab.count(css(".alert")) == 1

  change_rate(tab, :jackrabbit, "Fuel surcharge (%)", "0")
  tab.reload()
  expect prices(tab) == ["$18.71", "$19.66", "$25.50"] and tab.count(css(".alert")) == 0
}

test "however and whenever the rates are damaged, the warning says which prices are shown" {
  (divisor, is_reloaded) = (each("166", "252"), each(false, true))
  tab = open_tab("/")
  change_rate(tab, :magpie, "Cubic inches per pound", divisor)
  tab.store(:local, "rates", each("damaged", `{"edited":[["magpie",{}]]}`))
  if is_reloaded { tab.reload() }
  expect tab.has_text(css(".alert"), "the standard ones") == (prices(tab) == standard_prices)
}

test "filling in the standard rates keeps another tab's later change to a different zone" {
  (first, second) = (open_tab("/"), open_tab("/"))
  change_rate(first, :magpie, "Zone 2 base ($)", "2")
  first.click(edit_magpie)
  first.click("Fill in standard rates")
  change_rate(second, :magpie, "Zone 3 base ($)", "3")
  first.click("Save rates")
  expect not first.is_visible("Keep mine")
  first.click("Save rates")

  second.click(edit_magpie)
  expect [second.value("Zone 2 base ($)"), second.value("Zone 3 base ($)")] == ["4.65", "3.00"]
}

test "a rate that's out of range is told its range" {
  tab = open_tab("/")
  change_rate(tab, :magpie, each("Zone 4 per lb ($)", "Girth fee ($)"), "1000")
  expect tab.texts(css("fieldset .field-error")) == ["Use $0 to $999."]
}
