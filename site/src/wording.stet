// How dates and figures are written, on every screen.
import locale
import time { Date, YearMonth }
import ../../share/item { Entry, Forerunner }
import ../../share/money { Money }

pub fn month(month: YearMonth) -> Text { locale.date(month.first_day(), :month_and_year) }
pub fn day(date: Date) -> Text { locale.date(date) }

pub fn amount(money: Money) -> Text { locale.number(money, decimals: 2) }
pub fn optional_amount(money: Money?) -> Text { money.map(amount) else "–" }

// This gives "180.00 of 480.00", or just "480.00" if that's all of it.
pub fn share(money: Money, original: Money) -> Text {
  if money == original { amount(money) } else { "{amount(money)} of {amount(original)}" }
}

pub fn days(count: Int) -> Text { count.with_noun("day", "days") }

pub fn items_in_all(count: Int, total: Money) -> Text {
  "{count.with_noun("item", "items")}, {amount(total)} in all"
}

pub fn entry(entry: Entry) -> Text { "“{entry.description}” ({amount(entry.amount)})" }

// Says which part of its item was cleared, or gives none if it was cleared all at once.
pub fn part(cleared: Forerunner) -> Text? {
  (name, date) = (cleared.entry.description, day(cleared.clearing.date))
  match cleared.clearing.portion {
    :whole => none
    :part(money, _) => "the {amount(money)} of “{name}” that cleared on {date}"
    :all_parts =>
      "the full {amount(cleared.entry.amount)} of “{name}” that finished clearing on {date}"
  }
}

// What a ruling is about.
pub fn settled(cleared: Forerunner) -> Text { part(cleared) else entry(cleared.entry) }

// This follows the reviewer's name, both on the sheet and in its history.
pub fn ruling(settled: Str, reason: Str) -> Text {
  "ruled that {settled} was really settled: {reason}"
}
