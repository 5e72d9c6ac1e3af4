// All money is in soles, exact to the céntimo.

pub type Soles = Decimal(2)

// What a request may name. It's far above any real fee, and keeps every total in range.
pub type Amount = Soles where 0 <= it <= 1_000_000_000
