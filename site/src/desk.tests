import random
import test_tabs { css, open_tab, wait }
import ./helpers { form_values, has_figures, link_parts }
import ./parcel { Zone }
import ./rates { Rates }
import ./units { dollars }

with test_tabs

test "there are no prices until the form has been complete, and then its last parcel's stay" {
  tab = open_tab("/")
  if each(false, true) { tab.click("Keep this box") }
  expect has_figures(tab)
  tab.visit("/?a=54&b=28&c=8&lb=30")
  expect tab.texts(css(".advice")) == ["Destination is needed."]
  expect tab.count(css(".waiting")) == 1 and not has_figures(tab)

  tab.type("Destination", "Zone 4: Coast to coast")
  expect tab.texts(css(".results:not(.stale) .bill")) == ["$59.30"]
  tab.type("Side A", "")
  expect tab.texts(css(".results.stale .bill")) == ["$59.30"]

  wait(1s)
  tab.reload()
  expect tab.texts(css(".advice")) == ["Side A is needed."] and not has_figures(tab)

  // An example keeps the zone. Jackrabbit's is 9.30 + 19 × 0.77, and 2.94 for fuel.
  tab.click("Desk lamp")
  expect tab.texts(css(".results:not(.stale) .bill")) == ["$26.87"]
  tab.visit("/?a=54&b=28&c=8&lb=30")
  tab.click("Desk lamp")
  expect tab.texts(css(".results:not(.stale) .bill")) == ["$22.07"]
}

type Move = blank | spoil | fill | finish | reload

test "the page shows the last parcel that's been in the form since it opened, or none" {
  set_time_limit(120s)

  // The last of these loses nothing.
  lost = each(0..=link_parts.size)
  tab = open_tab("/?{link_parts.filter(part => link_parts.find(part) != lost).join("&")}")
  labels = ["Side A", "Side B", "Side C", "Weight"]
  var rng = random.new(lost), last_complete: List<Text>? = none
  for at in 0..20 {
    label = labels[rng.below(labels.size)]
    match if at == 0 { Move.reload } else { Move.all[rng.below(Move.all.size)] } {
      :blank => tab.type(label, "")
      :spoil => tab.type(label, "0")
      :fill => tab.type(label, "{10 + at}")
      :finish => {
        for other in labels.filter(other => tab.value(other) is "" | "0") {
          tab.type(other, "{10 + at}")
        }

        if tab.value("Destination") == "" { tab.type("Destination", "Zone 4: Coast to coast") }
      }
      :reload => {
        wait(1s)
        tab.reload()
        last_complete = none
      }
    }

    typed = form_values(tab)
    if not typed.has("") and not typed.has("0") { last_complete = typed }
    if last_complete is some([a, b, c, weight, zone]) {
      last = Entry { side_a: a, side_b: b, side_c: c, weight, zone: Zone.from_name(zone) }.parcel()
        else panic("it's complete")
      bill = Rates {}.bill(last) else panic("these parcels are all taken")
      expect tab.texts(css(".bill")) == [dollars(bill)]
      expect tab.attribute(css("#verdict svg[role=img]"), "aria-label")
        == "A box of {last.box.text()}"
    } else {
      expect not has_figures(tab)
    }
  }
}
