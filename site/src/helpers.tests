// What several of the tests share.
import random { Rng }
import test_tabs { BrowserTab, css }
import ./carriers { Carrier }
import ./goods { Goods }
import ./parcel { Carton, Edge, Parcel, Zone }
import ./rate_card { GirthStyle, MoneyRounding, RateCard, SideStep, SizeRule, WeightStep, ZoneRate }
import ./units { Inches, Padding, Percent, Pounds, Side, Usd, Weight }

pub const magpie = Carrier.magpie.standard_card()
pub const jackrabbit = Carrier.jackrabbit.standard_card()
pub const tortoise = Carrier.tortoise.standard_card()

pub fn sized(a: Side, b: Side, c: Side, weight: Weight = 1, zone: Zone = :midway) -> Parcel {
  Parcel { box: Carton(a, b, c), weight, zone }
}

pub fn holding(parcel: Parcel, a: Side, b: Side, c: Side, padding: Padding = 0) -> Parcel {
  Parcel { ..parcel, goods: Goods { size: Carton(a, b, c), padding } }
}

pub const lamp = sized(22.2, 14, 8, weight: 4.2)

pub fn type_parcel(tab: BrowserTab, a: Str, b: Str, c: Str, weight: Str) {
  tab.type("Side A", a)
  tab.type("Side B", b)
  tab.type("Side C", c)
  tab.type("Weight", weight)
}

pub fn type_goods(tab: BrowserTab, a: Str, b: Str, c: Str, padding: Str) {
  tab.type("Goods side A", a)
  tab.type("Goods side B", b)
  tab.type("Goods side C", c)
  tab.type("Padding", padding)
}

// Opens a carrier's rate card, types into each field that's named, and saves it.
pub fn change_rates(tab: BrowserTab, carrier: Carrier, changes: [(Str, Str)]) {
  tab.click("Edit rates for {carrier.title}")
  for (field, text) in changes { tab.type(field, text) }
  tab.click("Save rates")
}

pub fn change_rate(tab: BrowserTab, carrier: Carrier, field: Str, text: Str) {
  change_rates(tab, carrier, [(field, text)])
}

pub const step_choice = "Cut in steps of"

// Each trim on this page of the table, with its carrier and its bill.
pub fn listed_trims(tab: BrowserTab) -> List<Text> {
  tab.texts(css(".listing tbody td")).chunks(5).map(row => row[..3].join(", "))
}

// Whatever speaks of a parcel's price, trim or shape. It's counted even if it's faded.
const figures = ".bill, .standing, .headline, .own-trim, .staircase, [data-edge], #my-boxes td"

pub fn has_figures(tab: BrowserTab) -> Bool {
  tab.count(css(figures)) > 0 or tab.screen().contains("$")
}

pub fn form_values(tab: BrowserTab) -> List<Text> {
  ["Side A", "Side B", "Side C", "Weight", "Destination"].map(field => tab.value(field))
}

pub const link_parts: List<Text> = ["a=25", "b=16", "c=14", "lb=32", "zone=remote"]

// Generated values lean to the ends of their ranges, which gives slivers and boxes that nobody
// takes. This draws evenly from the sizes that people send.
pub fn ordinary_parcel(edit rng: Rng) -> Parcel {
  // Whole and half inches make equal cuts common.
  step = one_of(edit rng, SideStep.all).size.units
  sides = [44, 20, 14].map(most => Inches.units(rng.between(200, most * 100) / step * step))

  // Most of these are light enough to be billed by size, so that trims help.
  weight = Pounds.units(rng.between(10, 600))
  sized(sides[0], sides[1], sides[2], weight: weight, zone: one_of(edit rng, Zone.all))
}

// Adds goods that leave up to 3 inches on each side, so that they rule out some trims and not
// others. A few are too large.
pub fn with_ordinary_goods(edit rng: Rng, parcel: Parcel) -> Parcel {
  padding = Inches.units(rng.below(3) * 25)
  sides = Edge.all.map(edge => {
    spare = Inches.units(rng.between(-1, 12) * 25)
    max(parcel.box.side(edge) - padding * 2 - spare, 0.01)
  })

  holding(parcel, sides[0], sides[1], sides[2], padding: padding)
}

// Every field is drawn, with the fees' lines and the limits where ordinary parcels meet them.
pub fn edited_card(edit rng: Rng) -> RateCard {
  RateCard {
    zones: Zone.all.map(_ => ZoneRate {
      base: Usd.units(rng.below(1000)),
      per_pound: Usd.units(rng.below(100)),
    }),
    fuel: Percent.units(rng.below(2000)),
    divisor: rng.between(100, 300),
    max_weight: Pounds(rng.between(1, 70)),
    length: size_rule(edit rng, 20),
    girth: size_rule(edit rng, 50),
    girth_style: one_of(edit rng, GirthStyle.all),
    side_step: one_of(edit rng, SideStep.all),
    weight_step: one_of(edit rng, WeightStep.all),
    money_rounding: one_of(edit rng, MoneyRounding.all),
  }
}

fn size_rule(edit rng: Rng, usual: Inches) -> SizeRule {
  SizeRule {
    fee_over: Inches.units(rng.between(usual.units / 2, usual.units * 2)),
    fee: Usd.units(rng.below(1000)),
    limit: Inches.units(rng.between(usual.units, usual.units * 4)),
  }
}

fn one_of<T: Copy>(edit rng: Rng, choices: [T]) -> T { choices[rng.below(choices.size)] }
