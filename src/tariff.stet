// What storage costs.

pub type Money = Decimal(2)
pub type Rate = Money where 0 <= it <= 1_000_000, "Enter an amount from 0 to 1,000,000."
pub type FreeDays = Int where 0 <= it <= 365, "Enter from 0 to 365 days."

// `rate` is for one pallet space for one day.
pub data Tariff { free_days: FreeDays, rate: Rate }

// `days` counts only those that are charged.
pub data Bill { days: Int, amount: Money }
