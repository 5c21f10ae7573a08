// The record of who did what to a sheet.
import time { Date }
import ../share/item { Clearing, Entry, Forerunner, Remark }
import ../share/money { Money }
import ./sheet { Balances }

pub type Deed =
  | set_balances(Balances)
  | added(Entry)
  | pasted(count: Int)
  | edited(before: Entry, after: Entry)
  | removed(Entry)
  | cleared(entry: Entry, clearing: Clearing)
  | reopened(Entry)
  | noted(entry: Entry, note: Remark?)
  | attached(file_name: Text)
  | detached(file_name: Text)
  | handed_in
  | took_back
  | returned(Remark)
  | accepted
  | ruled(entry: Entry, reason: Remark)
  | withdrew_ruling(Entry)
  | commented(Remark)
  | reopened_part(entry: Entry, amount: Money, left: Money)
  | ruled_on_part(cleared: Forerunner, reason: Remark)
  | withdrew_ruling_on_part(Forerunner)
  | cleared_ticked(count: Int, total: Money, date: Date, reason: Remark)

pub fn Deed.changes_status(self) -> Bool {
  self is :handed_in | :took_back | :returned(_) | :accepted
}

pub data Event { user_id: Text, at: Moment, deed: Deed }
