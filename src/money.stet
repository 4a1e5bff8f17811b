// Amounts of money, which are dollars with exact cents.

pub type Usd = Decimal(2)

// The amount field of a check's account line has ten digits, so no check is for more than this.
pub type Amount = Usd where 0 <= it <= 99_999_999.99
