// Lengths are exact decimals, so that pieces add up without any rounding.

pub type Mm = Decimal(2)

pub type Length = Mm where 0 < it <= 100_000, "Enter a length from 0.01 to 100,000 mm."
pub type Waste = Mm where 0 <= it <= 100_000, "Enter a width from 0 to 100,000 mm."
pub type Distance = Mm where 0 <= it <= 100_000, "Enter a distance from 0 to 100,000 mm."

// Leaves out zeros after the point.
pub fn digits(length: Mm) -> Text {
  text = "{length}"
  Text(text.strip_suffix(".00") else text.strip_suffix("0") else text)
}

pub fn mm(length: Mm) -> Text { "{digits(length)} mm" }

pub fn stretch(from: Mm, to: Mm) -> Text { "{digits(from)} to {mm(to)}" }

expect [mm(100), mm(12.5), mm(0.35), mm(0)] == ["100 mm", "12.5 mm", "0.35 mm", "0 mm"]
