// Keeping the step. The saved rates and boxes are tested beside the views that change them, in
// rate_editor.tests and my_boxes.tests.
import test_tabs { css, open_tab, wait }
import ./helpers { listed_trims, step_choice }

with test_tabs

const at_a_hundredth = "0.2 in off the 22.2 in side, Magpie Post, $18.34"
const at_a_quarter = "0.25 in off the 22.2 in side, Magpie Post, $18.34"
const at_a_half = "0.5 in off the 22.2 in side, Magpie Post, $18.34"
const at_an_inch = "1 in off the 22.2 in side, Magpie Post, $18.12"

test "the step outlasts a reload and an example, and isn't in the address" {
  tab = open_tab("/")
  tab.click("Kettlebell")
  expect tab.texts(css(".bill, .headline")) == ["$32.67"]
  tab.type(step_choice, "½ in")
  wait(1s)
  tab.reload()
  tab.click("Desk lamp")
  expect tab.value(step_choice) == "half_inch" and listed_trims(tab)[0] == at_a_half

  wait(1s)
  expect tab.address() == "/?a=22.2&b=14&c=8&lb=4.2&zone=midway"
  expect listed_trims(open_tab(tab.address(), browser: "friend"))[0] == at_a_hundredth
}

test "two tabs share the latest choice" {
  (first, second) = (open_tab("/"), open_tab("/"))
  first.type(step_choice, "1 in")
  second.type(step_choice, "½ in")
  for tab in [first, second] {
    expect tab.value(step_choice) == "half_inch" and listed_trims(tab)[0] == at_a_half
  }
}

test "a step that can't be read is a hundredth with no warning, until it's chosen again" {
  set_time_limit(120s)
  damage = each("x", "damaged", "", "0", "0.3", "null", `"eighth_inch"`)
  is_reloaded = each(false, true)
  tab = open_tab("/")
  tab.click("Keep this box")
  for (label, headline, first_row) in [
    ("1 in", "Take 1 in off the 22.2 in side and save $3.95.", at_an_inch),
    ("½ in", "Take 0.5 in off the 22.2 in side and save $3.73.", at_a_half),
    ("¼ in", "Take 0.25 in off the 22.2 in side and save $3.73.", at_a_quarter),
  ] {
    tab.type(step_choice, label)
    tab.store(:local, "step", damage)
    if is_reloaded { tab.reload() }
    expect tab.value(step_choice) == "hundredth" and listed_trims(tab)[0] == at_a_hundredth
    expect tab.texts(css("#my-boxes .size, .alert")) == ["22.2 × 14 × 8 in"]

    tab.type(step_choice, label)
    expect tab.texts(css(".headline")) == [headline]
    tab.reload()
    expect tab.texts(css(".headline")) == [headline] and listed_trims(tab)[0] == first_row
  }
}

test "whatever another tab has left in storage, the next choice is used, and kept if there's room" {
  set_time_limit(120s)
  left = each("x", "", `"eighth_inch"`, `"hundredth"`, `"inch"`)
  is_full = each(false, true)

  // This parcel has no trims, so it's quick to draw.
  tab = open_tab("/?a=10&b=8&c=8&lb=35&zone=midway")
  for before in CutStep.all {
    for chosen in CutStep.all {
      tab.type(step_choice, before.label)
      tab.store(:local, "step", left)

      // A select has no event for the choice that it already shows.
      if tab.value(step_choice) == chosen.name { continue }
      tab.set_storage_full(is_full)
      tab.type(step_choice, chosen.label)
      expect tab.value(step_choice) == chosen.name
      expect is_full or tab.stored(:local, "step") == json.encode(chosen)
      tab.set_storage_full(false)
    }
  }
}

test "a step that can't be saved is still used" {
  tab = open_tab("/")
  if each(false, true) { tab.store(:local, "step", "damaged") }
  tab.set_storage_full(true)
  tab.type(step_choice, "½ in")
  expect tab.value(step_choice) == "half_inch" and listed_trims(tab)[0] == at_a_half
}
