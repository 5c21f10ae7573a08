// An item as the screens show it, with its age on a given day.
import time { Date }
import ../share/ages { days_old }
import ./item { Entry, Forerunner, Item }

// `age` is the combined age, which is the same as `own_age` if the item has no forerunners.
pub data AgedItem {
  id: Text,
  entry: Entry,
  forerunners: List<Forerunner>,
  aged_on: Date,
  own_age: Int,
  age: Int,
}

pub fn AgedItem.new(item: Item, on_day: Date) -> AgedItem {
  AgedItem {
    id: item.id,
    entry: item.entry,
    forerunners: item.forerunners,
    aged_on: on_day,
    own_age: days_old(item.entry.first_date, on_day),
    age: days_old(item.since(), on_day),
  }
}
