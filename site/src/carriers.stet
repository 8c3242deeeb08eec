// The three invented carriers, and the rate cards that they start with.
import ./rate_card { RateCard, SizeRule, ZoneRate }

pub table Carrier | title: Str           | motto: Str {
  magpie          | "Magpie Post"        | "Small and light"
  jackrabbit      | "Jackrabbit Express" | "Compact and heavy"
  tortoise        | "Tortoise Freight"   | "Big and bulky"
}

// Names all of those that tie for a price.
pub fn titles(carriers: [Carrier]) -> Text {
  carriers.map(carrier => Text(carrier.title)).join(" or ")
}

pub fn Carrier.standard_card(self) -> RateCard {
  match self {
    :magpie => magpie_card
    :jackrabbit => jackrabbit_card
    :tortoise => tortoise_card
  }
}

const magpie_card = RateCard {
  zones: [
    ZoneRate { base: 4.20, per_pound: 0.53 },
    ZoneRate { base: 4.65, per_pound: 0.66 },
    ZoneRate { base: 5.10, per_pound: 0.83 },
    ZoneRate { base: 5.90, per_pound: 1.14 },
    ZoneRate { base: 7.40, per_pound: 1.57 },
  ],
  fuel: 4.5,
  divisor: 166,
  max_weight: 40,
  length: SizeRule { fee_over: 22, fee: 4.50, limit: 42 },
  girth: SizeRule { fee_over: 52, fee: 7, limit: 72 },
  girth_style: :around,
  side_step: :half_inch,
  weight_step: :quarter_pound,
  money_rounding: :each_nearest,
}

const jackrabbit_card = RateCard {
  zones: [
    ZoneRate { base: 7.25, per_pound: 0.31 },
    ZoneRate { base: 7.80, per_pound: 0.42 },
    ZoneRate { base: 8.45, per_pound: 0.59 },
    ZoneRate { base: 9.30, per_pound: 0.77 },
    ZoneRate { base: 14.50, per_pound: 1.35 },
  ],
  fuel: 12.25,
  divisor: 139,
  max_weight: 70,
  length: SizeRule { fee_over: 48, fee: 16, limit: 84 },
  girth: SizeRule { fee_over: 105, fee: 22, limit: 130 },
  girth_style: :with_length,
  side_step: :inch,
  weight_step: :pound,
  money_rounding: :each_up,
}

const tortoise_card = RateCard {
  zones: [
    ZoneRate { base: 15, per_pound: 0.29 },
    ZoneRate { base: 16.50, per_pound: 0.37 },
    ZoneRate { base: 18, per_pound: 0.49 },
    ZoneRate { base: 21, per_pound: 0.63 },
    ZoneRate { base: 32, per_pound: 0.95 },
  ],
  fuel: 7.75,
  divisor: 225,
  max_weight: 150,
  length: SizeRule { fee_over: 60, fee: 12, limit: 108 },
  girth: SizeRule { fee_over: 130, fee: 28, limit: 165 },
  girth_style: :with_length,
  side_step: :exact,
  weight_step: :half_pound,
  money_rounding: :total_up_to_nickel,
}
