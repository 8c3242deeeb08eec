import test_tabs { css, open_tab, wait }
import ./helpers { change_rate, listed_trims, step_choice }

with test_tabs

const flat_box = "/?a=54&b=28&c=8&lb=30&zone=far"

test "there are four steps to choose from, starting at a hundredth" {
  tab = open_tab(flat_box)
  expect tab.value(step_choice) == "hundredth" and tab.count(css(".staircase circle")) == 41
  expect listed_trims(tab)[0] == "0.04 in off the 8 in side, Tortoise Freight, $58.95"
  for (label, cut) in [("¼ in", "0.25"), ("½ in", "0.5"), ("1 in", "1"), ("0.01 in", "0.04")] {
    tab.type(step_choice, label)
    expect tab.has_text(css(".headline"), "Take {cut} in off the 8 in side")
    expect tab.texts(css(".bill")) == ["$59.30"]
    expect tab.has_text(css(".results"), "rounded up to a multiple of {label}.")
      == (label != "0.01 in")
  }
}

test "rounded trims are listed once, reach 3 inches past the first, and start at the first page" {
  tab = open_tab(flat_box)
  tab.click("Next page")
  tab.type(step_choice, "¼ in")

  // 54 × 28 × 8 is billed as 54 pounds, and 54 × 28 × 7.75 as 52.5.
  expect tab.texts(css(".headline, .why")) == [
    "Take 0.25 in off the 8 in side and save $1.00.",
    "Tortoise Freight bills 1.5 lb less, so you pay $58.30.",
  ]
  expect tab.count(css(".staircase circle")) == 13
  expect listed_trims(tab)[0] == "0.25 in off the 8 in side, Tortoise Freight, $58.30"
  tab.click("Next page")
  expect listed_trims(tab)[5..] == ["3.25 in off the 8 in side, Tortoise Freight, $44.35"]

  tab.type(step_choice, "1 in")
  expect listed_trims(tab) == [
    "1 in off the 8 in side, Tortoise Freight, $54.90",
    "2 in off the 8 in side, Tortoise Freight, $50.15",
    "3 in off the 8 in side, Tortoise Freight, $45.75",
    "4 in off the 8 in side, Tortoise Freight, $43.00",
  ]
  expect tab.texts(css(".staircase .price")) == ["$59.30", "$43.00"]
  expect tab.texts(css(".staircase .cut")).last() == "4 in"
}

test "a rounded trim is pictured and gets its price, and can be undone at another step" {
  tab = open_tab("/")
  tab.type(step_choice, "¼ in")
  expect listed_trims(tab)[0] == "0.25 in off the 22.2 in side, Magpie Post, $18.34"
  expect tab.texts(css("[data-edge] tspan")) == ["22.2 in", "→ 21.95", "14 in", "8 in"]
  tab.click("Try this trim")
  expect tab.value("Side A") == "21.95" and tab.texts(css(".bill")) == ["$18.34"]

  tab.type(step_choice, "1 in")
  expect tab.value("Side A") == "21.95"
  tab.click("Undo trims")
  expect tab.value("Side A") == "22.2" and tab.texts(css(".bill")) == ["$22.07"]
  expect tab.value(step_choice) == "inch"
}

test "a rounded cut has its own side and carrier, and each carrier's own trim is rounded too" {
  tab = open_tab("/")
  tab.type(step_choice, "1 in")
  expect listed_trims(tab) == [
    "1 in off the 22.2 in side, Magpie Post, $18.12",
    "2 in off the 22.2 in side, Magpie Post, $17.47",
    "3 in off the 22.2 in side, Magpie Post, $16.82",
    "4 in off the 8 in side, Jackrabbit Express, $16.11",
  ]
  expect tab.texts(css(".own-trim")) == [
    "$18.12 with 1 in off the 22.2 in side",
    "$20.75 with 1 in off the 8 in side",
    "$24.70 with 1 in off the 8 in side",
  ]
}

test "the smallest trim moves to another side as the step grows" {
  tab = open_tab("/?a=12.1&b=10.4&c=8&lb=2&zone=midway")
  for (label, headline, price) in [
    ("0.01 in", "Take 0.1 in off the 12.1 in side and save $0.22.", "$10.75"),
    ("½ in", "Take 0.5 in off the 8 in side and save $0.44.", "$10.53"),
    ("1 in", "Take 1 in off the 10.4 in side and save $0.66.", "$10.31"),
  ] {
    tab.type(step_choice, label)
    expect tab.texts(css(".bill, .headline")) == ["$10.97", headline]
    expect tab.has_text(css(".why"), "so you pay {price}.")
  }
}

test "a refused box is offered just the steps at which its price falls" {
  tab = open_tab("/?a=108.3&b=10&c=10&lb=20&zone=nearby")
  tab.type(step_choice, "½ in")
  expect tab.is_visible("No carrier takes this parcel.")
  expect listed_trims(tab) == [
    "0.5 in off the 108.3 in side, Tortoise Freight, $80.05",
    "1.5 in off the 108.3 in side, Tortoise Freight, $79.85",
    "3 in off the 108.3 in side, Tortoise Freight, $79.65",
  ]
}

test "the longest box is cut to fit at every step" {
  tab = open_tab("/?a=998.01&b=0.01&c=0.01&lb=150&zone=remote")
  for (label, cut) in [
    ("0.01 in", "890.01"), ("¼ in", "890.25"), ("½ in", "890.5"), ("1 in", "891"),
  ] {
    tab.type(step_choice, label)

    // 32 + 150 × 0.95 + 12 is 200.95375 with fuel.
    expect listed_trims(tab) == ["{cut} in off the 998.01 in side, Tortoise Freight, $201.00"]
  }

  tab.type("Side A", "999")
  expect listed_trims(tab) == ["891 in off the 999 in side, Tortoise Freight, $201.00"]
}

const roomy_box = "/?a=16&b=12&c=10&lb=2&ga=9.1&gb=6&gc=4&pad=1&zone=midway"

test "with goods, the trims are rounded and the snug box isn't" {
  tab = open_tab(roomy_box)
  tab.type(step_choice, "1 in")
  expect listed_trims(tab) == [
    "1 in off the 10 in side, Magpie Post, $14.44",
    "2 in off the 10 in side, Magpie Post, $13.57",
    "3 in off the 10 in side, Magpie Post, $12.49",
    "4 in off the 10 in side, Magpie Post, $11.40",
  ]
  expect tab.texts(css(".snug-sides, .snug-price b")) == ["11.1 × 8 × 6 in", "$8.37"]
}

test "no step changes the bill, a carrier's price or working, the snug box or my boxes" {
  tab = open_tab(roomy_box)
  tab.type("Side A", "16.13")
  tab.click("Keep this box")
  costs = css(".answer, .snug, #my-boxes tbody tr, .standing, .carriers section")
  before = tab.texts(costs)
  expect before.size == 12
  for step in CutStep.all {
    tab.type(step_choice, step.label)
    expect tab.texts(costs) == before
  }
}

test "a step that leaves no trim says why, keeps the focus and can be changed back" {
  tab = open_tab("/?a=22.2&b=14&c=8&lb=4.2&ga=22&gb=14&gc=8&pad=0&zone=midway")
  tab.focus(step_choice)
  tab.type(step_choice, "¼ in")
  expect tab.texts(css(".headline, .no-trim p")) == [
    "Every trim that would help leaves too little room for your goods. A finer step would allow one.",
  ]
  expect tab.texts(css(".own-trim")) == List.filled(3, "Your goods allow only a finer cut")
  expect tab.count(css(".staircase, .offcut")) == 0 and tab.is_focused(step_choice)

  tab.type(step_choice, "0.01 in")
  expect tab.texts(css(".headline, .no-trim p"))
    == ["Take 0.2 in off the 22.2 in side and save $3.73."]
}

test "a box with no whole step to spare is told of the finer cut" {
  tab = open_tab("/?a=1&b=0.5&c=0.5&lb=1&zone=midway")
  change_rate(tab, :magpie, "Length fee over (in)", "0.5")
  tab.type(step_choice, "1 in")
  expect tab.texts(css(".no-trim p")) == ["No cut in these steps helps, but a finer one would."]
  expect tab.texts(css(".own-trim"))
    == ["Only a finer cut helps", "No trim to one side helps", "No trim to one side helps"]
}

const at_a_hundredth = "0.2 in off the 22.2 in side, Magpie Post, $18.34"
const at_a_half = "0.5 in off the 22.2 in side, Magpie Post, $18.34"

test "the step outlasts a reload and an example, and isn't in the address" {
  tab = open_tab("/")
  tab.click("Kettlebell")
  expect tab.texts(css(".bill, .headline")) == ["$32.67"]
  tab.type(step_choice, "½ in")
  wait(1s)
  tab.reload()
  tab.click("Desk lamp")
  expect tab.value(step_choice) == "half_inch" and listed_trims(tab)[0] == at_a_half

  wait(1s)
  expect tab.address() == "/?a=22.2&b=14&c=8&lb=4.2&zone=midway"
  expect listed_trims(open_tab(tab.address(), browser: "friend"))[0] == at_a_hundredth
}

test "two tabs share the latest choice" {
  (first, second) = (open_tab("/"), open_tab("/"))
  first.type(step_choice, "1 in")
  second.type(step_choice, "½ in")
  for tab in [first, second] {
    expect tab.value(step_choice) == "half_inch" and listed_trims(tab)[0] == at_a_half
  }
}

test "a step that can't be read is a hundredth, until another is chosen" {
  set_time_limit(120s)
  tab = open_tab("/")
  tab.click("Keep this box")
  tab.type(step_choice, "1 in")
  tab.store(:local, "step", each("damaged", "", "0", "0.3", "null", `"eighth_inch"`))
  expect listed_trims(tab)[0] == at_a_hundredth
  tab.reload()
  expect tab.value(step_choice) == "hundredth" and listed_trims(tab)[0] == at_a_hundredth
  expect tab.texts(css("#my-boxes .size, .alert")) == ["22.2 × 14 × 8 in"]

  tab.type(step_choice, "½ in")
  tab.reload()
  expect listed_trims(tab)[0] == at_a_half
}

test "a step can be chosen again after its saved choice is damaged" {
  (label, headline) = each(
    ("1 in", "Take 1 in off the 22.2 in side and save $3.95."),
    ("½ in", "Take 0.5 in off the 22.2 in side and save $3.73."),
    ("¼ in", "Take 0.25 in off the 22.2 in side and save $3.73."),
  )

  tab = open_tab("/")
  tab.type(step_choice, label)
  tab.store(:local, "step", "x")
  expect tab.value(step_choice) == "hundredth"
  tab.type(step_choice, label)
  expect tab.texts(css(".headline")) == [headline]
  tab.reload()
  expect tab.texts(css(".headline")) == [headline]
}

test "whatever another tab has left in storage, the next choice is used, and kept if there's room" {
  set_time_limit(120s)
  left = each("x", "", `"eighth_inch"`, `"hundredth"`, `"inch"`)
  is_full = each(false, true)

  // This parcel has no trims, so it's quick to draw.
  tab = open_tab("/?a=10&b=8&c=8&lb=35&zone=midway")
  for before in CutStep.all {
    for chosen in CutStep.all {
      tab.type(step_choice, before.label)
      tab.store(:local, "step", left)

      // A select has no event for the choice that it already shows.
      if tab.value(step_choice) == chosen.name { continue }
      tab.set_storage_full(is_full)
      tab.type(step_choice, chosen.label)
      expect tab.value(step_choice) == chosen.name
      expect is_full or tab.stored(:local, "step") == json.encode(chosen)
      tab.set_storage_full(false)
    }
  }
}

test "a step that can't be saved is still used" {
  tab = open_tab("/")
  if each(false, true) { tab.store(:local, "step", "damaged") }
  tab.set_storage_full(true)
  tab.type(step_choice, "½ in")
  expect tab.value(step_choice) == "half_inch" and listed_trims(tab)[0] == at_a_half
}
