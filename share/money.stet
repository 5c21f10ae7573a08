// Sums of money, which are exact to the cent.

pub type Money = Decimal(2)

// The limits leave room to add up 92,000 items of the largest amount.
pub type Balance = Money
  where -999_999_999_999.99 <= it <= 999_999_999_999.99, "Enter an amount of less than a trillion."

pub type ItemAmount = Money
  where it != 0 and -999_999_999_999.99 <= it <= 999_999_999_999.99,
    "Enter an amount that isn't zero, and is less than a trillion."
