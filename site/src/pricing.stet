// What one carrier charges for a parcel, line by line.
import ./measuring { Measured, accepts, measure }
import ./parcel { Parcel }
import ./rate_card { FuelRate, MoneyRounding, Rate, RateCard, SizeRule }
import ./rounding { steps_nearest, steps_up }
import ./stated_price { is_as_stated, stated_cents }
import ./units { Inches, Usd }

pub type ChargeKind = base | weight | length_fee | girth_fee | fuel | rounding
pub data Charge { key kind: ChargeKind, amount: Usd }

pub type Quote { pub readonly charges: List<Charge>, pub readonly total: Usd }
  claim @total == @charges.sum(charge => charge.amount)

// The charges that the page shows, which leave out any that come to nothing.
pub fn Quote.listed(self) -> List<Charge> {
  claim result.sum(charge => charge.amount) == @total
  claim every charge in result { @charges.has(charge) and charge.amount != 0 }
  claim every charge in @charges { result.has(charge) or charge.amount == 0 }

  @charges.filter(charge => charge.amount != 0)
}

// Returns none if the carrier won't take the parcel.
pub fn quote(card: RateCard, parcel: Parcel) -> Quote? {
  claim never panics
  claim (result is none) == not accepts(card, parcel)
  claim if result is some(found) { found.total == price(card, parcel) }

  // There's one line of each kind, in order, and each has the amount that goes with its name.
  claim if result is some(found) { found.charges.map(charge => charge.kind) == ChargeKind.all }
  claim if result is some(found) {
    every charge in found.charges {
      is_as_stated(charge, card, parcel.zone, measure(card, parcel))
    }
  }

  if not accepts(card, parcel) { return none }
  costs = unrounded_costs(card, parcel)
  rounded = round_costs(costs, card.fuel, card.money_rounding)
  charges: List<Charge> = [
    Charge { kind: :base, amount: costs.base },
    Charge { kind: :weight, amount: rounded.weight },
    Charge { kind: :length_fee, amount: costs.length_fee },
    Charge { kind: :girth_fee, amount: costs.girth_fee },
    Charge { kind: :fuel, amount: rounded.fuel },
    Charge { kind: :rounding, amount: rounded.leftover(costs) },
  ]

  Quote { charges, total: rounded.total }
}

// A quote's total, without the work of listing its charges.
pub fn price(card: RateCard, parcel: Parcel) -> Usd? {
  claim never panics
  claim terminates
  claim (result else 0) >= 0
  claim (result is none) == not accepts(card, parcel)
  claim if result is some(total) {
    total.units == stated_cents(card, parcel.zone, measure(card, parcel))
  }

  if not accepts(card, parcel) { return none }
  round_costs(unrounded_costs(card, parcel), card.fuel, card.money_rounding).total
}

pub proof fn goods_never_change_a_price(card: RateCard, parcel: Parcel) {
  claim price(card, parcel) == price(card, Parcel { ..parcel, goods: none })
}

// In hundredths of a cent, which is exact. The largest box is billed as under 20 million pounds,
// at under $1,000 each.
type WeightCharge = Int where 0 <= it <= 20_000_000 * 1000 * 10_000

// The charges before fuel.
data Costs { base: Rate, length_fee: Rate, girth_fee: Rate, weight: WeightCharge }

fn Costs.flat(self) -> Usd { @base + @length_fee + @girth_fee }

fn unrounded_costs(card: RateCard, parcel: Parcel) -> Costs {
  claim never panics

  measured = measure(card, parcel)
  rate = card.rate(parcel.zone)
  Costs {
    base: rate.base,
    length_fee: fee(card.length, measured.box.length),
    girth_fee: fee(card.girth, measured.girth),
    weight: rate.per_pound.units * measured.billable.units,
  }
}

fn fee(rule: SizeRule, size: Inches) -> Rate {
  if size > rule.fee_over { rule.fee } else { 0 }
}

data Rounded { weight: Usd, fuel: Usd, total: Usd }

// What the total has beyond its charges, once those are shown in whole cents.
fn Rounded.leftover(self, costs: Costs) -> Usd { @total - costs.flat() - @weight - @fuel }

fn round_costs(costs: Costs, fuel: FuelRate, order: MoneyRounding) -> Rounded {
  claim never panics

  match order {
    :each_nearest => round_each(costs, fuel, is_up: false)
    :each_up => round_each(costs, fuel, is_up: true)
    :total_nearest => round_total(costs, fuel, is_to_nickel: false)
    :total_up_to_nickel => round_total(costs, fuel, is_to_nickel: true)
  }
}

// Rounds the weight charge first, so that fuel is a share of whole cents.
fn round_each(costs: Costs, fuel_rate: FuelRate, is_up: Bool) -> Rounded {
  weight = to_cents(costs.weight, 100, is_up)
  subtotal = costs.flat() + weight
  fuel = to_cents(subtotal.units * fuel_rate.units, 10_000, is_up)
  Rounded { weight, fuel, total: subtotal + fuel }
}

// Keeps every fraction of a cent until the end. The lines are rounded only to be shown.
fn round_total(costs: Costs, fuel_rate: FuelRate, is_to_nickel: Bool) -> Rounded {
  subtotal_hundredths = costs.flat().units * 100 + costs.weight
  fuel_millionths = subtotal_hundredths * fuel_rate.units
  total_millionths = subtotal_hundredths * 10_000 + fuel_millionths
  Rounded {
    weight: to_cents(costs.weight, 100, is_up: false),
    fuel: to_cents(fuel_millionths, 1_000_000, is_up: false),
    total: if is_to_nickel {
      Usd.units(5 * steps_up(total_millionths, 5_000_000))
    } else {
      to_cents(total_millionths, 1_000_000, is_up: false)
    },
  }
}

fn to_cents(parts: Int, parts_in_a_cent: Int, is_up: Bool) -> Usd {
  Usd.units(
    if is_up { steps_up(parts, parts_in_a_cent) } else { steps_nearest(parts, parts_in_a_cent) }
  )
}
