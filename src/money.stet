// All money is in soles, exact to the céntimo.

pub type Soles = Decimal(2)

// The most that a request may name. It's far above any real fee, and keeps every total in range.
const max_amount = 1_000_000_000

pub type Amount = Soles where 0 <= it <= max_amount
pub type PositiveAmount = Soles where 0 < it <= max_amount
