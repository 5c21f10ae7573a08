// An item as the screens show it, with its age on a given day.
import time { Date }
import ../share/ages { days_old }
import ../share/item { Entry, Forerunner, Item, Part }
import ../share/money { Money }

// `amount` is what's open of it, or in a row about a clearing, what that cleared.
// `age` is the combined age, which is the same as `own_age` if the item has no forerunners.
pub data AgedItem {
  id: Text,
  entry: Entry,
  amount: Money,
  parts: List<Part>,
  forerunners: List<Forerunner>,
  aged_on: Date,
  own_age: Int,
  age: Int,
}

// This is that amount of `item`, and its age on that day is the combined one.
pub spec fn AgedItem.shows(self, item: Item, amount: Money, on_day: Date) -> Bool {
  @id == item.id
    and identical(@entry, item.entry)
    and @amount == amount
    and identical(@parts, item.parts)
    and identical(@forerunners, item.forerunners)
    and @aged_on == on_day
    and @own_age == max(0, time.days_between(item.entry.first_date, on_day))
    and @age == max(0, time.days_between(item.since(), on_day))
}

pub fn AgedItem.new(item: Item, amount: Money, on_day: Date) -> AgedItem {
  claim result.shows(item, amount, on_day)

  // An item never looks younger than it is, or than any that it stands in for.
  claim result.age >= result.own_age
  claim every earlier in item.forerunners {
    result.age >= time.days_between(earlier.entry.first_date, on_day)
  }

  AgedItem {
    id: item.id,
    entry: item.entry,
    amount,
    parts: item.parts,
    forerunners: item.forerunners,
    aged_on: on_day,
    own_age: days_old(item.entry.first_date, on_day),
    age: days_old(item.since(), on_day),
  }
}
