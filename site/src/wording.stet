// How dates and figures are written, on every screen.
import locale
import time { YearMonth }

pub fn month(month: YearMonth) -> Text { locale.date(month.first_day(), :month_and_year) }
