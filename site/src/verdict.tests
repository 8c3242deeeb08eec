import test_tabs { css, open_tab }
import ./helpers { change_rate, listed_trims, step_choice, type_goods }

with test_tabs

test "trying the smallest trim gives the price that was promised" {
  tab = open_tab("/")
  expect tab.texts(css(".headline, .why")) == [
    "Take 0.2 in off the 22.2 in side and save $3.73.",
    "Magpie Post drops its length fee and bills 0.25 lb less, so you pay $18.34.",
  ]

  tab.click("Try this trim")
  expect tab.value("Side A") == "22"
  expect tab.texts(css(".bill, .winner")) == ["$18.34", "Magpie Post"]
}

test "undoing goes back past every trim, until something is typed" {
  tab = open_tab("/")
  tab.click("Try this trim")
  tab.click("Try this trim")
  expect tab.value("Side C") == "7.5"
  expect tab.texts(css(".so-far span")) == ["It was $22.07 at 22.2 × 14 × 8 in."]
  tab.click("Undo trims")
  expect tab.value("Side A") == "22.2" and tab.value("Side C") == "8"

  tab.click("Try this trim")
  tab.type("Weight", "5")
  expect not tab.is_visible("Undo trims")
}

test "a double click makes one trim" {
  tab = open_tab("/")
  tab.double_click("Try this trim")
  expect tab.value("Side A") == "22" and tab.value("Side C") == "8"
}

test "a much better trim nearby is offered too" {
  tab = open_tab("/")
  tab.click("Bicycle")

  // 18 + 65 × 0.49 + 28 comes to $83.90 with fuel, and 18 + 58 × 0.49 to $50.05.
  expect tab.texts(css(".deeper span")) == ["Or take 1 in off the 9 in side and save $33.85."]
  tab.click("Try that")
  expect tab.value("Side B") == "8" and tab.texts(css(".bill")) == ["$50.05"]
}

test "a parcel that nobody takes is told how to fit" {
  tab = open_tab("/")
  tab.click("Surfboard")

  // 108 × 22 × 5 is billed as 53 pounds and has both fees, and 83.97 × 1.0775 = 90.478.
  expect tab.texts(css(".headline"))
    == ["Take 1.5 in off the 109.5 in side and ship it for $90.50."]
  tab.click("Try this trim")
  expect tab.texts(css(".so-far span")) == ["It was refused at 109.5 × 22 × 5 in."]
}

test "the page says so when no trim helps" {
  tab = open_tab("/")
  tab.click("Kettlebell")
  expect tab.is_visible("You're already paying for its actual weight, and not for air.")
  expect not tab.is_visible("Try this trim")
}

test "a parcel isn't told to split into parts that are still too heavy" {
  tab = open_tab("/")
  tab.type("Weight", "400")
  expect tab.texts(css(".no-trim p"))
    == ["It's too heavy for every carrier. Try splitting it into 3 parcels."]
}

test "the advice to split says when a part would still be refused in this box" {
  (in_two, in_three) = ("Try splitting it in two.", "Try splitting it into 3 parcels.")
  too_big = "No carrier would take a part in a box this big."
  for (parcel, advice) in [
    ("a=120&b=10&c=10&lb=200", "{in_two} {too_big}"),
    ("a=108.01&b=10&c=10&lb=200", "{in_two} {too_big}"),
    ("a=108&b=10&c=10&lb=200", Text(in_two)),
    ("a=40&b=40&c=40&lb=400", "{in_three} {too_big}"),
    ("a=20&b=20&c=20&lb=400", Text(in_three)),
  ] {
    tab = open_tab("/?{parcel}&zone=midway")
    expect tab.texts(css(".no-trim p")) == ["It's too heavy for every carrier. {advice}"]
  }

  expect open_tab("/?a=108&b=10&c=10&lb=100&zone=midway").texts(css(".bill")) == ["$115.30"]
}

test "a parcel that pays a fee for its size isn't told that it only pays for weight" {
  // Two sides are over Magpie's 22 inches, so no one trim escapes the $4.50.
  tab = open_tab("/?a=23&b=23&c=0.5&lb=2&zone=remote")
  expect tab.texts(css(".cheapest dt")).has("Length fee over 22 in")
  expect tab.texts(css(".no-trim p")) == ["It has to shrink on more than one side to cost less."]
}

test "a box that no one cut gets taken is told to shrink, unless its goods would never be taken" {
  tab = open_tab("/?a=200&b=200&c=9&lb=1&zone=midway")
  refused = "No carrier takes this parcel."
  expect tab.texts(css(".nobody, .no-trim p"))
    == [refused, "It has to shrink on more than one side to fit."]

  type_goods(tab, "109", "20", "9", "0")
  expect tab.texts(css(".nobody, .no-trim p"))
    == [refused, "No carrier takes any box that holds your goods."]
}

test "a parcel that's as cheap as it can be is told so, by way of its goods if they're the cause" {
  snug = open_tab("/?a=23&b=23&c=0.5&lb=2&ga=22.01&gb=22&gc=0.5&pad=0&zone=remote")
  expect snug.texts(css(".bill, .no-trim p"))
    == ["$15.72", "No box that holds your goods costs less."]

  tiny = open_tab("/?a=3&b=3&c=3&lb=0.1&zone=midway")
  expect tiny.texts(css(".bill, .no-trim p"))
    == ["$5.55", "No cut to a single side gets below this price."]
}

test "a parcel isn't told to shrink when no box would be taken" {
  tab = open_tab("/?a=9&b=9&c=9&lb=100&zone=local")
  change_rate(tab, :tortoise, "Girth limit (in)", "0.01")
  expect tab.texts(css(".no-trim p")) == ["No carrier takes this weight in a box of any size."]
}

const no_room = "Every trim that would help leaves too little room for your goods."
const too_small = "This box is too small for your goods and their padding."

test "goods that rule out every trim are given as the reason, until they're blanked" {
  tab = open_tab("/?a=23&b=23&c=2&lb=7&ga=21&gb=21&gc=1&pad=0.5&zone=far")
  expect tab.texts(css(".bill, .headline, .no-trim p"))
    == ["$17.36", "{no_room} It has to shrink on more than one side."]
  expect tab.texts(css(".own-trim"))
    == ["No trim to one side helps", "Your goods rule out a trim", "No trim to one side helps"]

  type_goods(tab, "", "", "", "0.5")
  expect tab.has_text(css(".headline"), "Take 1 in off the 2 in side")
}

test "an exact fit has no warning, and a box that's too small has one beside its bill" {
  tab = open_tab("/?a=12&b=10&c=8&lb=2&ga=11&gb=9&gc=7&pad=0.5&zone=midway")
  expect tab.texts(css(".bill, .too-small, .headline, .no-trim p")) == ["$10.53", no_room]

  tab.type("Goods side C", "7.01")
  expect tab.texts(css(".bill, .too-small, .headline")) == ["$10.53", too_small]
  expect tab.count(css(".own-trim b, .staircase, .offcut")) == 0
}

test "a refused box isn't told to shrink when its snug box is refused too" {
  tab = open_tab("/?a=110&b=10&c=10&lb=20&ga=107&gb=6&gc=6&pad=1&zone=nearby")
  expect tab.texts(css(".nobody, .headline, .no-trim p"))
    == ["No carrier takes this parcel.", no_room]

  tab.type("Padding", "0.5")
  expect tab.texts(css("tbody td"))
    == ["2 in off the 110 in side", "Tortoise Freight", "$80.05", "–", "Try"]
}

test "a rounded trim is pictured and gets its price, and can be undone at another step" {
  tab = open_tab("/")
  tab.type(step_choice, "¼ in")
  expect listed_trims(tab)[0] == "0.25 in off the 22.2 in side, Magpie Post, $18.34"
  expect tab.texts(css("[data-edge] tspan")) == ["22.2 in", "→ 21.95", "14 in", "8 in"]
  tab.click("Try this trim")
  expect tab.value("Side A") == "21.95" and tab.texts(css(".bill")) == ["$18.34"]

  tab.type(step_choice, "1 in")
  expect tab.value("Side A") == "21.95"
  tab.click("Undo trims")
  expect tab.value("Side A") == "22.2" and tab.texts(css(".bill")) == ["$22.07"]
  expect tab.value(step_choice) == "inch"
}

test "the smallest trim moves to another side as the step grows" {
  tab = open_tab("/?a=12.1&b=10.4&c=8&lb=2&zone=midway")
  for (label, headline, price) in [
    ("0.01 in", "Take 0.1 in off the 12.1 in side and save $0.22.", "$10.75"),
    ("½ in", "Take 0.5 in off the 8 in side and save $0.44.", "$10.53"),
    ("1 in", "Take 1 in off the 10.4 in side and save $0.66.", "$10.31"),
  ] {
    tab.type(step_choice, label)
    expect tab.texts(css(".bill, .headline")) == ["$10.97", headline]
    expect tab.has_text(css(".why"), "so you pay {price}.")
  }
}

test "a step that leaves no trim says why, keeps the focus and can be changed back" {
  tab = open_tab("/?a=22.2&b=14&c=8&lb=4.2&ga=22&gb=14&gc=8&pad=0&zone=midway")
  tab.focus(step_choice)
  tab.type(step_choice, "¼ in")
  expect tab.texts(css(".headline, .no-trim p")) == [
    "Every trim that would help leaves too little room for your goods. A finer step would allow one.",
  ]
  expect tab.texts(css(".own-trim")) == List.filled(3, "Your goods allow only a finer cut")
  expect tab.count(css(".staircase, .offcut")) == 0 and tab.is_focused(step_choice)

  tab.type(step_choice, "0.01 in")
  expect tab.texts(css(".headline, .no-trim p"))
    == ["Take 0.2 in off the 22.2 in side and save $3.73."]
}

test "a box with no whole step to spare is told of the finer cut" {
  tab = open_tab("/?a=1&b=0.5&c=0.5&lb=1&zone=midway")
  change_rate(tab, :magpie, "Length fee over (in)", "0.5")
  tab.type(step_choice, "1 in")
  expect tab.texts(css(".no-trim p")) == ["No cut in these steps helps, but a finer one would."]
  expect tab.texts(css(".own-trim"))
    == ["Only a finer cut helps", "No trim to one side helps", "No trim to one side helps"]
}
