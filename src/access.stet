// Who may see and do what. Queries and mutations get their rows from these functions, and don't
// test the user themselves.
import calls
import server/backend { User }
import server/private_rows { Private }
import server/store
import ./history { Event }
import ./roles
import ./sheet { Sheet, SheetId, Status }
import ./sheet_rules { unlocked }
import ./state { Account, State }

fn may_see(user: User, account: Account) -> Bool {
  roles.sees_every_account(user.role) or account.assignee_id == user.id
}

// The claims use this and not `may_see`, so that a slip in one shows up against the other.
pub spec fn is_open_to(user: User, account: Account) -> Bool {
  account.assignee_id == user.id or user.role >= roles.Role.auditor.rank()
}

// Returns the accounts that the user may see, each with its id, in the order of their numbers.
pub fn accounts(db: State, user: User) -> List<(Text, Account)> {
  claim is_permutation(result, db.accounts.entries().filter(((_, it)) => is_open_to(user, it)))
  claim every (id, it) in result {
    identical(db.accounts.row(id), some(it)) and is_open_to(user, it)
  }

  claim every id: Text {
    if db.accounts.row(id) is some(it) and is_open_to(user, it) {
      any listed in result { listed.0 == id }
    }
  }

  db.accounts.all()
    .to_list()
    .filter(((_, account)) => may_see(user, account))
    .sorted_by(((_, account)) => account.number[..])
}

// Someone else's account gets the same answer as one that doesn't exist.
pub fn account(db: State, user: User, id: Str) -> Account {
  if db.accounts.get(id) is some(found) and may_see(user, found) { return found }
  fail calls.not_found("There's no such account, or it isn't assigned to you.")
}

// ## Sheets

pub type Action = read | comment | prepare | take_back | review

pub fn is_involved(user: User, account: Account, sheet: Sheet) -> Bool {
  account.assignee_id == user.id or sheet.preparer_ids.has(user.id)
}

// Returns why someone who can see this sheet may not do `action` to it, or none if they may. The
// screen asks this too, so it offers only what the server would allow.
pub fn refusal(user: User, account: Account, sheet: Sheet, action: Action) -> Str? {
  // The rules would all hold if every review were refused, so this says exactly who may give one.
  claim if action is :review {
    (result is none)
      == (user.role >= roles.Role.controller.rank()
        and not sheet.preparer_ids.has(user.id)
        and sheet.status is :handed_in
        and not account.is_closed)
  }

  if action is :read { return none }
  if not roles.may_prepare(user.role) {
    return "An auditor can read sheets, but can't change them."
  }

  if account.is_closed { return "This account has been closed." }
  if action is :review {
    if not roles.may_review(user.role) { return "Only a controller can review a sheet." }
    if sheet.preparer_ids.has(user.id) {
      return "You prepared this sheet, so another controller has to review it."
    }
  }

  if action is :take_back and not is_involved(user, account, sheet) {
    return "Only someone who prepares this sheet can take it back."
  }

  status_refusal(action, sheet.status)
}

// The first row that matches wins.
table status_refusal(action: Action, status: Status) -> Str? {
  :read or :comment | _                   => none
  _                 | :accepted           => "This sheet has been accepted, so it can't change."
  :prepare          | :handed_in          => "This sheet has been handed in. To change it, take it back first."
  :take_back        | :draft or :returned => "This sheet hasn't been handed in."
  :review           | :draft or :returned => "This sheet isn't waiting for a review."
  _                 | _                   => none
}

// Returns the sheet if the user may do `action` to it. Otherwise the page shows why they may not.
pub fn sheet(db: State, user: User, id: SheetId, action: Action) -> Sheet {
  owner = account(db, user, id.account_id)
  row = db.sheets.get((id.account_id, id.month))
    else fail calls.not_found("This account has no sheet for that month.")
  found = open(db, user, row) else panic("a sheet's owner is its account")
  if found.month != id.month { panic("a sheet is saved under its month") }
  if refusal(user, owner, found, action) is some(reason) { fail calls.forbidden(reason) }
  found
}

// An account, and the sheet of it that's next to be accepted.
pub data Current { id: SheetId, account: Account, sheet: Sheet }

// This is what's saved for an account that the user may see.
pub spec fn Current.is_saved(self, db: State, user: User) -> Bool {
  identical(db.accounts.row(@id.account_id), some(@account))
    and is_open_to(user, @account)
    and @id.month == @account.current_month
    and db.sheets.row((@id.account_id, @id.month)) is some(row)
    and identical(unlocked(row), @sheet)
}

// This copies the sheet, with a year of its cleared items. A large office's don't all fit in one
// request's memory, so take what you need from each before you get the next.
pub fn current(db: State, user: User, account_id: Str, account: Account) -> Current {
  claim result.id.account_id == account_id
  claim if identical(db.accounts.row(account_id), some(account)) and is_open_to(user, account) {
    result.is_saved(db, user)
  }

  id = SheetId { account_id, month: account.current_month }
  row = db.sheets.get((account_id, id.month)) else panic("an account always has a current sheet")
  Current { id, account, sheet: open(db, user, row) else panic("a sheet's owner is its account") }
}

const events_per_page = 100

// Returns what has happened to a sheet, newest first. A history has no limit, so it's read a page
// at a time. The first page's cursor is "".
pub fn history(db: State, user: User, id: SheetId, cursor: Str) -> store.Page<Event> {
  db.history.all()
    .under((id.account_id, id.month))
    .reversed()
    .page(cursor, events_per_page, (_, row) => copy open(db, user, row))
}

// Returns the last event that changed a sheet's status, however far back that is.
pub fn last_step(db: State, user: User, id: SheetId) -> Event? {
  for row in db.history.all().under((id.account_id, id.month)).reversed() {
    if open(db, user, row.value()) is some(event) and event.deed.changes_status() { return event }
  }

  none
}

// This is the only way for a query or a mutation to look inside a sheet or its history.
pub fn open<T>(db: State, user: User, row: Private<T>) -> read T? {
  from row

  claim if result is not none {
    db.accounts.row(row.owner) is some(owner)
      and (owner.assignee_id == user.id or user.role >= roles.Role.auditor.rank())
  }

  if not may_see(user, try db.accounts.get(row.owner)) { return none }
  row.read(private_rows.read_as(row.owner))
}
