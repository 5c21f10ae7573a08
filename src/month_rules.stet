// How an account and its sheets line up, from its first month to its current one. The list by age
// reads only the current sheet, so an account that slipped to another month would lose its items.
import time { YearMonth }
import server/private_rows { Private }
import ./sheet { Opening, Sheet }
import ./sheet_rules { unlocked }
import ./state { Account, State }

// ## What's true of all the rows

// An account has a sheet for each month from its first to its current one, and for no other. All
// but the last are accepted. A row's owner decides who can read it, so that has to be its account.
pub spec fn is_in_order(db: State) -> Bool {
  (every id: Text {
    if db.accounts.row(id) is some(account) {
      db.sheets.row((id, account.first_month)) is not none
        and db.sheets.row((id, account.current_month)) is not none
    }
  })
    and every key: (Text, YearMonth) {
      if db.sheets.row(key) is some(row) {
        db.accounts.row(key.0) is some(account)
          and row.owner == key.0
          and unlocked(row).month == key.1
          and account.first_month <= key.1 <= account.current_month
          and (unlocked(row).status is :accepted) == (key.1 != account.current_month)
          and if key.1 != account.current_month {
            key.1.plus_months(1) is some(next) and db.sheets.row((key.0, next)) is not none
          }
      }
    }
}

pub proof fn new_server_is_in_order() { claim is_in_order(State {}) }

// Accepting an account's current sheet, and adding a draft for the next month, keeps them in order.
pub proof fn moving_on_keeps_order(
  before: State,
  after: State,
  id: Text,
  account: Account,
  next: YearMonth,
) {
  require is_in_order(before) and before.accounts.row(id) == account
  require account.current_month.plus_months(1) == next
  require after.accounts.row(id) == Account { ..account, current_month: next }
  require every other: Text {
    other == id or identical(after.accounts.row(other), before.accounts.row(other))
  }

  require after.sheets.row((id, account.current_month)) is some(row)
    and row.owner == id
    and unlocked(row).month == account.current_month
    and unlocked(row).status is :accepted
  require after.sheets.row((id, next)) is some(row)
    and row.owner == id
    and unlocked(row).month == next
    and unlocked(row).status is :draft
  require every key: (Text, YearMonth) {
    key == (id, account.current_month)
      or key == (id, next)
      or identical(after.sheets.row(key), before.sheets.row(key))
  }

  claim is_in_order(after)
}

// This reads every row, so it's only for a server that's starting.
pub fn all_rows_are_in_order(db: State) -> Bool {
  claim if result { is_in_order(db) }

  db.accounts.all().to_list().all(((id, account)) => has_both_ends(db, id, account))
    and db.sheets.all().to_list().all(((key, row)) => is_in_place(db, key.0, key.1, row))
}

fn has_both_ends(db: State, id: Str, account: Account) -> Bool {
  db.sheets.has((id, account.first_month)) and db.sheets.has((id, account.current_month))
}

fn is_in_place(db: State, account_id: Str, month: YearMonth, row: Private<Sheet>) -> Bool {
  account = db.accounts.get(account_id) else return false
  sheet = unlocked(row)
  if row.owner != account_id or sheet.month != month or month < account.first_month { return false }
  if sheet.status is not :accepted { return month == account.current_month }
  month < account.current_month
    and month.plus_months(1) is some(next)
    and db.sheets.has((account_id, next))
}

// ## How they may change

pub fn moves_on_by_acceptance(before: State, after: State) -> Bool {
  after.accounts.all_changes(before.accounts, (id, old_row, new_row) => {
    new = new_row else return false
    if not after.sheets.has((id, new.current_month)) { return false }
    was = old_row else return new.current_month == new.first_month
    if new.first_month != was.first_month { return false }
    if new.current_month == was.current_month { return true }
    was.current_month.plus_months(1) == new.current_month
      and after.sheets.get((id, was.current_month)) is some(row)
      and unlocked(row).status is :accepted
  })
}

// A later sheet is only added as its account moves on, so the one before it is being accepted, and
// `open_items_carry_forward` says what it opens with.
pub fn starts_where_the_last_ended(before: State, after: State) -> Bool {
  after.sheets.all_changes(before.sheets, ((account_id, month), old_row, new_row) => {
    row = new_row else return false
    if row.owner != account_id or unlocked(row).month != month { return false }
    if old_row is not none { return true }
    if after.accounts.get(account_id)?.current_month != month { return false }
    was = before.accounts.get(account_id) else return unlocked(row).opening == Opening {}
    was.current_month != month
  })
}
