import time { YearMonth }

// The months that a new account may start in, from this one back to three years ago.
pub fn first_months(this_month: YearMonth) -> List<YearMonth> {
  earliest = this_month.plus_months(-36) else panic("the clock is in range")
  earliest.through(this_month).reversed()
}
