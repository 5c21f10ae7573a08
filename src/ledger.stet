// The accounts that are checked each month, which controllers set up and assign.
import calls { Edit, Seen }
import fields
import time { YearMonth }
import unicode
import server/backend { Staff, Tx, User }
import server/private_rows { Private }
import ../share/months { first_months }
import ./access
import ./people { name_of }
import ./roles
import ./sheet { Sheet, SheetId }
import ./state { Account, AccountName, AccountNumber, database, State }

pub data Details { number: AccountNumber, name: AccountName, assignee_id: Text }

pub data ListedAccount {
  key id: Text,
  details: Details,
  assignee: Text,
  first_month: YearMonth,
  current_month: YearMonth,
  is_closed: Bool,
}

pub ListedAccount is fields.Fields

pub data Assignee { key id: Text, name: Text }

fn details_of(account: Account) -> Details {
  Details { number: account.number, name: account.name, assignee_id: account.assignee_id }
}

fn listed(db: State, id: Str, account: Account) -> ListedAccount {
  ListedAccount {
    id,
    details: details_of(account),
    assignee: name_of(db, account.assignee_id),
    first_month: account.first_month,
    current_month: account.current_month,
    is_closed: account.is_closed,
  }
}

export query list(user: User, db: State) -> List<ListedAccount> {
  access.accounts(db, user).map(((id, account)) => listed(db, id, account))
}

// The people whom an account can be assigned to.
export query assignees(_: Staff) -> List<Assignee> {
  database.members()
    .list().items
    .filter(member => not member.disabled and roles.may_prepare(member.role))
    .map(member => Assignee { id: member.id, name: name_of(database.state(), member.id) })
}

export mutation add(
  _: Staff,
  edit db: State,
  edit tx: Tx,
  details: Details,
  first_month: YearMonth,
) -> Text {
  if not first_months(time.date(tx.now).year_month()).has(first_month) {
    fail calls.invalid("Choose this month, or one in the last three years.", field: "first_month")
  }

  id = tx.new_id()
  check_number_is_free(db, id, details.number)
  check_assignee(tx, details.assignee_id)
  Details { number, name, assignee_id } = details
  db.accounts.insert(id, Account {
    number,
    name,
    assignee_id,
    first_month,
    current_month: first_month,
  })

  db.sheets.insert((id, first_month), Private(id, Sheet { month: first_month }))
  id
}

export mutation update(
  staff: Staff,
  edit db: State,
  edit tx: Tx,
  id: Text,
  change: Edit<Details>,
) -> Details {
  saved = access.account(db, User.of_staff(staff), id)
  details = change.over(details_of(saved))
  check_number_is_free(db, id, details.number)
  if details.assignee_id != saved.assignee_id { check_assignee(tx, details.assignee_id) }
  Details { number, name, assignee_id } = details
  db.accounts.put(id, Account { ..saved, number, name, assignee_id })
  details
}

// A closed account gets no more sheets, so closing one would bury its items or its difference.
export mutation set_closed(
  staff: Staff,
  edit db: State,
  seen: Seen<ListedAccount>,
  is_closed: Bool,
) {
  (user, id) = (User.of_staff(staff), seen.value.id)
  saved = access.account(db, user, id)
  seen.check_unchanged(listed(db, id, saved))
  current = access.sheet(db, user, SheetId { account_id: id, month: saved.current_month }, :read)
  if is_closed and current.has_items() {
    fail calls.invalid(
      "This account still has items. It can be closed once a sheet with none open has been accepted."
    )
  }

  if is_closed and current.status is :handed_in {
    fail calls.invalid("This account has a sheet that's waiting for a review.")
  }

  if is_closed and current.difference() is some(difference) and difference != 0 {
    fail calls.invalid(
      "This account can't be closed while the balances on its current sheet differ. That would hide the difference."
    )
  }

  db.accounts.put(id, Account { ..saved, is_closed })
}

fn check_number_is_free(db: State, id: Str, number: Str) {
  wanted = unicode.name_key(number)
  for row in db.accounts.all() {
    if row.key() != id and unicode.name_key(row.value().number) == wanted {
      fail calls.invalid("Another account has that number.", field: "number")
    }
  }
}

fn check_assignee(tx: Tx, id: Str) {
  if tx.members.get(id) is some(member) and not member.disabled and roles.may_prepare(member.role) {
    return
  }

  fail calls.invalid("Choose someone who can prepare sheets.", field: "assignee_id")
}
