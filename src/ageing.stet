// Every item that's still open, across the accounts that the user may see, with its age today.
import fields
import time { Date }
import server/backend { Now, User }
import ../share/ages { Band, band_of }
import ./access
import ./access { Current }
import ./aged_item { AgedItem }
import ./people { name_of }
import ./sheet { Outstanding, Sheet, SheetId }
import ./sheet_rules { unlocked }
import ./state { State }

// An item stays listed until its clearing is accepted, so a preparer can't hide it with a draft.
pub table Standing | badge: Str {
  carried          | ""
  marked_cleared   | "Marked cleared"
  new              | "New"
}

// This is for the page's search, and site/src/searching.stet says when to do the same.
pub Standing is fields.Fields {
  fn written_as(self) -> Text { @badge }
}

pub data OpenItem {
  item: AgedItem,
  band: Band,
  standing: Standing,
  sheet_id: SheetId,
  account: Text,
  assignee: Text,
}

pub OpenItem is fields.Fields

pub data Report { today: Date, items: List<OpenItem> }

export query report(user: User, db: State, now: Now) -> Report {
  claim succeeds
    and result.today == time.date(now)
    and is_the_list(result.items, db, user, result.today)

  today = time.date(now)
  Report { today, items: open_items(db, user, today) }
}

// This is `listed`, from that sheet, with its amount, its combined age and the band for that.
spec fn OpenItem.shows(self, sheet_id: SheetId, listed: Outstanding, today: Date) -> Bool {
  @sheet_id == sheet_id
    and @item.shows(listed.item, listed.amount, today)
    and @band == band_of(@item.age)
}

// The list has each outstanding item of each account that the user may see, and nothing else.
pub spec fn is_the_list(items: [OpenItem], db: State, user: User, today: Date) -> Bool {
  (every account_id: Text {
    if db.accounts.row(account_id) is some(account)
        and access.is_open_to(user, account)
        and db.sheets.row((account_id, account.current_month)) is some(row) {
      every item in unlocked(row).outstanding() {
        any it in items {
          it.shows(SheetId { account_id, month: account.current_month }, item, today)
        }
      }
    }
  })
    and every it in items {
      db.accounts.row(it.sheet_id.account_id) is some(account)
        and access.is_open_to(user, account)
        and db.sheets.row((it.sheet_id.account_id, account.current_month)) is some(row)
        and any item in unlocked(row).outstanding() { it.shows(it.sheet_id, item, today) }
    }
}

// The oldest come first.
pub fn open_items(db: State, user: User, today: Date) -> List<OpenItem> {
  claim is_the_list(result, db, user, today)
  claim result.size == access.accounts(db, user)
    .sum(((id, account)) => access.current(db, user, id, account).sheet.outstanding().size)
  claim every i in 1..result.size { result[i - 1].item.age >= result[i].item.age }

  accounts = access.accounts(db, user)
  items =
    accounts.flat_map(((id, account)) => items_of(db, access.current(db, user, id, account), today))

  // Each account's items are all in the joined list, and then it has no more than those.
  prove every (id, account) in accounts {
    every it in items_of(db, access.current(db, user, id, account), today) { items.has(it) }
  }

  prove every (id, account) in accounts {
    current = access.current(db, user, id, account)
    current.is_saved(db, user) and every item in current.sheet.outstanding() {
      any it in items { it.shows(current.id, item, today) }
    }
  }

  prove every it in items {
    any (id, account) in accounts {
      current = access.current(db, user, id, account)
      any item in current.sheet.outstanding() { it.shows(current.id, item, today) }
    }
  }

  prove is_the_list(items, db, user, today)
  items.sorted_by(open => -open.item.age)
}

fn items_of(db: State, current: Current, today: Date) -> List<OpenItem> {
  spec outstanding = current.sheet.outstanding()
  claim result.size == outstanding.size
  claim every i in 0..result.size { result[i].shows(current.id, outstanding[i], today) }
  claim every item in outstanding {
    any it in result { it.shows(current.id, item, today) }
  }

  Current { id: sheet_id, account, sheet } = current
  sheet.outstanding().map(listed => {
    item = AgedItem(listed.item, listed.amount, today)
    OpenItem {
      item,
      band: band_of(item.age),
      standing: standing_of(sheet, listed),
      sheet_id,
      account: "{account.number} {account.name}",
      assignee: name_of(db, account.assignee_id),
    }
  })
}

fn standing_of(sheet: Sheet, listed: Outstanding) -> Standing {
  if listed.is_marked_cleared { return :marked_cleared }
  if sheet.work.added.any(new => new.id == listed.item.id) { :new } else { :carried }
}
