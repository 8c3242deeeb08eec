import test_tabs { css, open_tab }
import ./helpers { listed_trims, step_choice }

with test_tabs

test "there are four steps to choose from, starting at a hundredth" {
  tab = open_tab("/?a=54&b=28&c=8&lb=30&zone=far")
  expect tab.value(step_choice) == "hundredth" and tab.count(css(".staircase circle")) == 41
  expect listed_trims(tab)[0] == "0.04 in off the 8 in side, Tortoise Freight, $58.95"
  for (label, cut) in [("¼ in", "0.25"), ("½ in", "0.5"), ("1 in", "1"), ("0.01 in", "0.04")] {
    tab.type(step_choice, label)
    expect tab.has_text(css(".headline"), "Take {cut} in off the 8 in side")
    expect tab.texts(css(".bill")) == ["$59.30"]
    expect tab.has_text(css(".results"), "rounded up to a multiple of {label}.")
      == (label != "0.01 in")
  }
}

test "no step changes the bill, a carrier's price or working, the snug box or my boxes" {
  tab = open_tab("/?a=16&b=12&c=10&lb=2&ga=9.1&gb=6&gc=4&pad=1&zone=midway")
  tab.type("Side A", "16.13")
  tab.click("Keep this box")
  costs = css(".answer, .snug, #my-boxes tbody tr, .standing, .carriers section")
  before = tab.texts(costs)
  expect before.size == 12
  for step in CutStep.all {
    tab.type(step_choice, step.label)
    expect tab.texts(costs) == before
  }
}
