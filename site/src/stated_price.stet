// A price as its rate card states it, in one formula for each order of rounding. pricing.stet is
// proved to agree with it. They share no arithmetic, so that one slip can't change both.
import ./measuring { Measured }
import ./parcel { Zone }
import ./rate_card { RateCard }

pub spec fn stated_cents(card: RateCard, zone: Zone, measured: Measured) -> Int {
  rate = card.zones[Int(zone)]
  length_fee = if measured.box.length > card.length.fee_over { card.length.fee.units } else { 0 }
  girth_fee = if measured.girth > card.girth.fee_over { card.girth.fee.units } else { 0 }

  // This is in hundredths of a cent, and a factor of 10,000 adds no fuel.
  subtotal = (rate.base.units + length_fee + girth_fee) * 100
    + rate.per_pound.units * measured.billable.units
  factor = 10_000 + card.fuel.units

  match card.money_rounding {
    :each_nearest => ((subtotal + 50) / 100 * factor + 5000) / 10_000
    :each_up => ((subtotal + 99) / 100 * factor + 9999) / 10_000
    :total_nearest => (subtotal * factor + 500_000) / 1_000_000
    :total_up_to_nickel => (subtotal * factor + 4_999_999) / 5_000_000 * 5
  }
}
