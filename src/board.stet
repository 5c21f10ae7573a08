// The first screen: where each account stands for one month, and what's waiting for the user.
import fields
import time { Date, YearMonth }
import server/backend { Now, User }
import ../share/money { Money }
import ./access
import ./aged_item { AgedItem }
import ./people { name_of }
import ./sheet { Sheet, SheetId, Status }
import ./sheet_rules { unlocked }
import ./state { Account, State }

// If the account hasn't reached the board's month, this is about the earlier sheet that it's on.
// Its oldest age still counts to the end of the board's month.
pub data Summary {
  id: SheetId,
  number: Text,
  name: Text,
  assignee: Text,
  status: Status,
  difference: Money?,
  open_count: Int,
  oldest_age: Int?,
  look_alike_count: Int,
}

pub Summary is fields.Fields

// The oldest age is the combined age of one open item on that day, and none is older.
spec fn Summary.has_oldest_age(self, sheet: Sheet, on_day: Date) -> Bool {
  age = @oldest_age else return sheet.open_items().is_empty()
  (every item in sheet.open_items() { age >= time.days_between(item.since(), on_day) })
    and any item in sheet.open_items() { age == max(0, time.days_between(item.since(), on_day)) }
}

pub data Board {
  month: YearMonth,
  months: List<YearMonth>,
  sheets: List<Summary>,
  waiting: List<Summary>,
}

// Without a `month`, this gives the last one that has ended, which is the one being closed.
export query get(user: User, db: State, now: Now, month: YearMonth?) -> Board {
  claim if succeeds and month is some(asked) { result.month == asked }

  // Every account that the user may see has a row, if it's checked in the board's month.
  claim if succeeds {
    every id: Text {
      if db.accounts.row(id) is some(account)
          and access.is_open_to(user, account)
          and account.first_month <= result.month
          and (not account.is_closed or result.month < account.current_month) {
        any row in result.sheets { row.id.account_id == id }
      }
    }
  }

  // However far behind an account is, its items are as old as they are when that month ends.
  claim if succeeds {
    every row in result.sheets {
      db.accounts.row(row.id.account_id) is some(account)
        and row.id.month == min(result.month, account.current_month)
        and db.sheets.row((row.id.account_id, row.id.month)) is some(saved)
        and row.has_oldest_age(unlocked(saved), result.month.last_day())
    }
  }

  today = time.date(now)
  accounts = access.accounts(db, user)
  first = accounts.map(((_, it)) => it.first_month).min() else today.year_month()
  last_ended = today.year_month().plus_months(-1) else panic("the clock is in range")
  shown = month else max(first, last_ended)
  checked = accounts.filter(((_, it)) => is_checked_in(it, shown))
  sheets = checked.map(((id, account)) => row_for(db, user, id, account, shown))
  Board {
    month: shown,
    months: first.through(today.year_month()),
    sheets,
    waiting: accounts.filter_map(((account_id, account)) => {
      it = access.current(db, user, account_id, account)
      if not is_waiting_for(user, account, it.sheet, today) { return none }

      // Unlike a row's, this sheet may be for a later month than the board's.
      summary(db, it.id, account, it.sheet, max(shown, it.id.month))
    }),
  }
}

fn row_for(db: State, user: User, account_id: Str, account: Account, shown: YearMonth) -> Summary {
  claim if succeeds {
    result.id == SheetId { account_id, month: min(shown, account.current_month) }
      and db.sheets.row((result.id.account_id, result.id.month)) is some(saved)
      and result.has_oldest_age(unlocked(saved), shown.last_day())
  }

  id = SheetId { account_id, month: min(shown, account.current_month) }
  summary(db, id, account, access.sheet(db, user, id, :read), shown)
}

fn is_checked_in(account: Account, month: YearMonth) -> Bool {
  account.first_month <= month and (not account.is_closed or month < account.current_month)
}

fn is_waiting_for(user: User, account: Account, sheet: Sheet, today: Date) -> Bool {
  if access.refusal(user, account, sheet, :review) is none { return true }
  access.refusal(user, account, sheet, :prepare) is none
    and access.is_involved(user, account, sheet)
    and today >= sheet.month.last_day()
}

fn summary(db: State, id: SheetId, account: Account, sheet: Sheet, aged_to: YearMonth) -> Summary {
  claim result.id == id and result.has_oldest_age(sheet, aged_to.last_day())

  items = sheet.open_items().map(item => AgedItem(item, item.open_amount(), aged_to.last_day()))
  Summary {
    id,
    number: account.number,
    name: account.name,
    assignee: name_of(db, account.assignee_id),
    status: sheet.status,
    difference: sheet.difference(),
    open_count: items.size,
    oldest_age: items.map(item => item.age).max(),
    look_alike_count: items.count(item => not item.forerunners.is_empty()),
  }
}
