// Sizes, weights and money are exact decimals, so nothing is rounded unless a carrier says so.

pub type Inches = Decimal(2)
pub type Pounds = Decimal(2)
pub type Usd = Decimal(2)
pub type Percent = Decimal(2)

// These ranges are far beyond any parcel, and keep every product of them within an Int.
pub type Side = Inches where 0.01 <= it <= 999, "Use 0.01 to 999 inches."
pub type Weight = Pounds where 0.01 <= it <= 999, "Use 0.01 to 999 pounds."
