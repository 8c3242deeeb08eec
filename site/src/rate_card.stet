// All that a carrier publishes about its prices. The ranges hold for a card that's typed in, and
// for one that's read back from storage.
import json { Json }
import ./parcel { Zone }
import ./units { Inches, Percent, Pounds, Side, Usd, Weight }

pub type Rate = Usd where 0 <= it <= 999, "Use $0 to $999."
pub type Divisor = Int where 50 <= it <= 9999, "Use a whole number from 50 to 9999."
pub type FuelRate = Percent where 0 <= it <= 100, "Use 0 to 100 percent."

pub data RateCard {
  zones: ZoneRates,
  fuel: FuelRate,
  // How many cubic inches count as one pound.
  divisor: Divisor,
  max_weight: Weight,
  length: SizeRule,
  girth: SizeRule,
  girth_style: GirthStyle,
  side_step: SideStep,
  weight_step: WeightStep,
  money_rounding: MoneyRounding,
}

RateCard is Json

pub data ZoneRate { base: Rate, per_pound: Rate }
pub type ZoneRates = List<ZoneRate> where it.size == Zone.all.size

// A size that's exactly on a line isn't over it.
pub data SizeRule { fee_over: Side, fee: Rate, limit: Side }

pub table GirthStyle | label: Str {
  around             | "Girth"
  with_length        | "Length + girth"
}

// Sides are typed in hundredths, so that step leaves them as they are.
pub table SideStep | size: Inches | label: Str {
  exact            | 0.01         | "as measured"
  half_inch        | 0.5          | "up to the half inch"
  inch             | 1            | "up to the inch"
}

pub table WeightStep | size: Pounds | label: Str {
  quarter_pound      | 0.25         | "up to the quarter pound"
  half_pound         | 0.5          | "up to the half pound"
  pound              | 1            | "up to the pound"
}

pub table MoneyRounding | label: Str {
  each_nearest          | "each charge to the nearest cent"
  each_up               | "each charge up to the cent"
  total_nearest         | "only the total, to the nearest cent"
  total_up_to_nickel    | "only the total, up to 5 cents"
}

pub fn RateCard.rate(self, zone: Zone) -> ZoneRate { @zones[Int(zone)] }
