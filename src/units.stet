// Money and distance. Both are exact, and neither is ever negative.

// A whole number of the currency's smallest unit, such as yen or cents.
pub type Money = Int where it >= 0, "can't be negative"

// Kilometers, to the meter.
pub type Km = Decimal(3) where it >= 0, "can't be negative"

pub fn km_text(km: Km) -> Text { "{km.text().without_trailing_zeros()} km" }
