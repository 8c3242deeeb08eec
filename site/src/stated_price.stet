// A price and its lines as the rate card states them, in one formula for each order of rounding.
// pricing.stet is proved to agree. They share no arithmetic, so that one slip can't change both.
import ./measuring { Measured }
import ./parcel { Zone }
import ./pricing { Charge }
import ./rate_card { RateCard }

pub spec fn stated_cents(card: RateCard, zone: Zone, measured: Measured) -> Int {
  subtotal = exact_subtotal(card, zone, measured)

  // A factor of 10,000 adds no fuel.
  factor = 10_000 + card.fuel.units

  match card.money_rounding {
    :each_nearest => ((subtotal + 50) / 100 * factor + 5000) / 10_000
    :each_up => ((subtotal + 99) / 100 * factor + 9999) / 10_000
    :total_nearest => (subtotal * factor + 500_000) / 1_000_000
    :total_up_to_nickel => (subtotal * factor + 4_999_999) / 5_000_000 * 5
  }
}

// Whether a line of a receipt has the amount that goes with its name.
pub spec fn is_as_stated(charge: Charge, card: RateCard, zone: Zone, measured: Measured) -> Bool {
  cents = charge.amount.units
  match charge.kind {
    :base => cents == card.zones[Int(zone)].base.units
    :weight => cents == weight_cents(card, zone, measured)
    :length_fee => cents == length_fee_cents(card, measured)
    :girth_fee => cents == girth_fee_cents(card, measured)
    :fuel => cents == fuel_cents(card, zone, measured)

    // This is whatever the total leaves over, which is too little to hide a real charge.
    :rounding if card.money_rounding is :each_nearest | :each_up => cents == 0
    :rounding => -1 <= cents <= 5
  }
}

spec fn weight_cents(card: RateCard, zone: Zone, measured: Measured) -> Int {
  exact = exact_weight_charge(card, zone, measured)
  if card.money_rounding is :each_up { (exact + 99) / 100 } else { (exact + 50) / 100 }
}

spec fn length_fee_cents(card: RateCard, measured: Measured) -> Int {
  if measured.box.length > card.length.fee_over { card.length.fee.units } else { 0 }
}

spec fn girth_fee_cents(card: RateCard, measured: Measured) -> Int {
  if measured.girth > card.girth.fee_over { card.girth.fee.units } else { 0 }
}

spec fn fuel_cents(card: RateCard, zone: Zone, measured: Measured) -> Int {
  subtotal = exact_subtotal(card, zone, measured)
  match card.money_rounding {
    :each_nearest => ((subtotal + 50) / 100 * card.fuel.units + 5000) / 10_000
    :each_up => ((subtotal + 99) / 100 * card.fuel.units + 9999) / 10_000
    :total_nearest | :total_up_to_nickel => (subtotal * card.fuel.units + 500_000) / 1_000_000
  }
}

// The charges before fuel, in hundredths of a cent.
spec fn exact_subtotal(card: RateCard, zone: Zone, measured: Measured) -> Int {
  fees = length_fee_cents(card, measured) + girth_fee_cents(card, measured)
  (card.zones[Int(zone)].base.units + fees) * 100 + exact_weight_charge(card, zone, measured)
}

// In hundredths of a cent.
spec fn exact_weight_charge(card: RateCard, zone: Zone, measured: Measured) -> Int {
  card.zones[Int(zone)].per_pound.units * measured.billable.units
}
