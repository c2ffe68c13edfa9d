// Exact money, in whatever currency the rules are written in.

pub type Money = Decimal(2)

pub type Amount = Money where it >= 0
