// Who may see and do what. Queries and mutations get their rows from these functions, and don't
// test the user themselves.
import calls
import server/backend { User }
import ./roles
import ./state { Account, State }

fn may_see(user: User, account: Account) -> Bool {
  roles.sees_every_account(user.role) or account.assignee_id == user.id
}

// Returns the accounts that the user may see, each with its id, in the order of their numbers.
pub fn accounts(db: State, user: User) -> List<(Text, Account)> {
  db.accounts.all()
    .to_list()
    .filter(((_, account)) => may_see(user, account))
    .sorted_by(((_, account)) => account.number[..])
}

// Someone else's account gets the same answer as one that doesn't exist.
pub fn account(db: State, user: User, id: Str) -> Account {
  if db.accounts.get(id) is some(found) and may_see(user, found) { return found }
  fail calls.not_found("There's no such account, or it isn't assigned to you.")
}
