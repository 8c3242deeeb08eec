// Sizes, weights and money are exact decimals, so nothing is rounded unless a carrier says so.

pub type Inches = Decimal(2)
pub type Pounds = Decimal(2)
pub type Usd = Decimal(2)
pub type Percent = Decimal(2)

// These ranges are far beyond any parcel, and keep every product of them within an Int.
pub type Side = Inches where 0.01 <= it <= 999, "Use 0.01 to 999 inches."
pub type Weight = Pounds where 0.01 <= it <= 999, "Use 0.01 to 999 pounds."
pub type Padding = Inches where 0 <= it <= 12, "Use 0 to 12 inches."

// Drops the zeros that nobody would write, so 14.00 is "14" and 22.20 is "22.2".
pub fn plain<D: Decimal>(number: D) -> Text {
  text = number.text()
  text.strip_suffix(".00") else text.strip_suffix("0") else text
}

pub fn inches(size: Inches) -> Text { "{plain(size)} in" }
pub fn pounds(weight: Pounds) -> Text { "{plain(weight)} lb" }

pub fn dimensions(length: Inches, width: Inches, height: Inches) -> Text {
  "{plain(length)} × {plain(width)} × {plain(height)} in"
}

pub fn dollars(amount: Usd) -> Text {
  sign = if amount < 0 { "−" } else { "" }
  cents = amount.units.abs()
  "{sign}${(cents / 100).with_commas()}.{(cents % 100).zero_pad(2)}"
}

expect [inches(100), inches(22.2), inches(0.05)] == ["100 in", "22.2 in", "0.05 in"]
expect [dollars(0), dollars(1234.5), dollars(-0.01)] == ["$0.00", "$1,234.50", "−$0.01"]

test "an amount of money is shown to the cent" (cents: i32) {
  shown = dollars(Usd.units(cents))
  expect shown.replace("$", "").replace(",", "").replace("−", "-") == Usd.units(cents).text()
}
