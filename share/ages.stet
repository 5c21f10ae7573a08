// How old an item is, and the bands that items are grouped in.
import time { Date }

pub table Band | label: Str {
  to_30        | "0–30 days"
  to_60        | "31–60 days"
  to_90        | "61–90 days"
  to_180       | "91–180 days"
  older        | "Over 180 days"
}

pub table band_of(days: Int) -> Band {
  ..=30    => :to_30
  31..=60  => :to_60
  61..=90  => :to_90
  91..=180 => :to_180
  else     => :older
}

// Someone who is ahead of UTC can enter tomorrow's date, and that item is 0 days old.
pub fn days_old(since: Date, on_day: Date) -> Int { max(0, time.days_between(since, on_day)) }

expect [0, 30, 31, 60, 61, 90, 91, 180, 181].map(days => Int(band_of(days)))
  == [0, 0, 1, 1, 2, 2, 3, 3, 4]
