// Sums of money, which are exact to the cent.

pub type Money = Decimal(2)

// The limits leave room to add up 92,000 items of the largest amount.
pub type Balance = Money
  where -999_999_999_999.99 <= it <= 999_999_999_999.99, "Enter an amount of less than a trillion."

pub type ItemAmount = Money
  where it != 0 and -999_999_999_999.99 <= it <= 999_999_999_999.99,
    "Enter an amount that isn't zero, and is less than a trillion."

// A comma has to mark thousands, and a point cents. Some countries have them the other way round,
// and their 12,50, 0,250 or 1.250 mustn't be misread.
pub fn read_unsigned(text: Str) -> Money? {
  if not text.bytes.all(byte => byte is '0'..='9' | ',' | '.') { return none }
  (whole, fraction) = text.cut('.')
  if fraction is some(cents) and (cents.size > 2 or cents.has(',')) { return none }
  if whole.has(',') and not is_in_thousands(whole) { return none }
  Money.read(text.replace(",", ""))
}

fn is_in_thousands(digits: Str) -> Bool {
  groups = digits.split(',').list()
  1 <= groups[0].size <= 3
    and not digits.starts_with("0")
    and groups[1..].all(group => group.size == 3)
}
