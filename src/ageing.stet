// Every item that's still open, across the accounts that the user may see, with its age today.
import fields
import time { Date }
import server/backend { Now, User }
import ../share/ages { Band, band_of }
import ./access
import ./access { Current }
import ./account { name_of }
import ./aged_item { AgedItem }
import ./sheet { Sheet, SheetId }
import ./state { State }

// An item stays listed until its clearing is accepted, so a preparer can't hide it with a draft.
pub type Standing = carried | marked_cleared | new

pub data OpenItem {
  item: AgedItem,
  band: Band,
  standing: Standing,
  sheet_id: SheetId,
  account: Text,
  assignee: Text,
}

pub OpenItem is fields.Fields

pub data Report { today: Date, items: List<OpenItem> }

export query report(user: User, db: State, now: Now) -> Report {
  today = time.date(now)
  Report { today, items: open_items(db, user, today) }
}

// The oldest come first.
pub fn open_items(db: State, user: User, today: Date) -> List<OpenItem> {
  var items = List<OpenItem>()
  for Current { id: sheet_id, account, sheet } in access.current_sheets(db, user) {
    for saved in sheet.outstanding() {
      item = AgedItem(saved, today)
      items.push(OpenItem {
        item,
        band: band_of(item.age),
        standing: standing_of(sheet, item.id),
        sheet_id,
        account: "{account.number} {account.name}",
        assignee: name_of(db, account.assignee_id),
      })
    }
  }

  items.sorted_by(open => -open.item.age)
}

fn standing_of(sheet: Sheet, item_id: Str) -> Standing {
  if sheet.work.clearings.has(item_id) { return :marked_cleared }
  if sheet.work.added.any(new => new.id == item_id) { :new } else { :carried }
}
