// The record of who did what to a sheet.
import json { Json }
import time { Date }
import server/store
import ../share/item { Clearing, Entry, Forerunner, Remark }
import ../share/money { Money }
import ./sheet { Balances }

pub type Deed =
  | set_balances(Balances)
  | added(Entry)
  | pasted(count: Int)
  | edited(before: Entry, after: Entry)
  | removed(Entry)
  | cleared(entry: Entry, clearing: Clearing)
  | cleared_ticked(count: Int, total: Money, date: Date, reason: Remark)
  | noted(entry: Entry, note: Remark?)
  | attached(file_name: Text)
  | detached(file_name: Text)
  | handed_in
  | took_back
  | returned(Remark)
  | accepted
  | commented(Remark)
  // Only `Sequel.deed` makes the rest, and it says why they're in pairs.
  | reopened(Entry)
  | reopened_part(entry: Entry, amount: Money, left: Money)
  | ruled(entry: Entry, reason: Remark)
  | ruled_on_portion(cleared: Forerunner, reason: Remark)
  | withdrew_ruling(Entry)
  | withdrew_ruling_on_portion(Forerunner)

// A portion is a part or an original amount. These two are saved and sent under their first names.
pub Deed is store.Row {
  ruled_on_portion as "ruled_on_part"
  withdrew_ruling_on_portion as "withdrew_ruling_on_part"
}

pub Deed is Json {
  ruled_on_portion as "ruled_on_part"
  withdrew_ruling_on_portion as "withdrew_ruling_on_part"
}

pub fn Deed.changes_status(self) -> Bool {
  self is :handed_in | :took_back | :returned(_) | :accepted
}

pub data Event { user_id: Text, at: Moment, deed: Deed }

// What can be done about a clearing afterward. Reopening it leaves that much of its item open.
pub type Sequel = reopening(left: Money) | ruling(reason: Remark) | withdrawal

// Each of these is saved in two shapes, and this is the one place that chooses. A line about a
// portion has to say which one, but those from before there were parts have only the item's entry.
// A history is never rewritten, and their clearings can't be made up, so a whole item keeps that
// shorter shape.
pub fn Sequel.deed(self, cleared: Forerunner) -> Deed {
  (entry, is_whole) = (cleared.entry, cleared.clearing.portion is :whole)
  match self {
    :reopening(_) if is_whole => :reopened(entry)
    :reopening(left) => :reopened_part(entry, cleared.amount(), left)
    :ruling(reason) if is_whole => :ruled(entry, reason)
    :ruling(reason) => :ruled_on_portion(cleared, reason)
    :withdrawal if is_whole => :withdrew_ruling(entry)
    :withdrawal => :withdrew_ruling_on_portion(cleared)
  }
}
