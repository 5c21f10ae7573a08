// What the server saves, and the rules that it follows. Rows are held in memory, and each change is
// synced to a log on disk before the reply is sent.
import time { YearMonth }
import server/members
import server/saved_state
import server/store
import ./roles
import ./roles { Role }

// A form shows the message that follows each `where`.
pub type UserName = Text
  where not it.is_blank() and it.char_count() <= 100, "Enter a name of up to 100 characters."

pub type AccountNumber = Text
  where not it.is_blank() and it.char_count() <= 30, "Enter a number of up to 30 characters."

pub type AccountName = Text
  where not it.is_blank() and it.char_count() <= 100, "Enter a name of up to 100 characters."

// An account in the books, which is checked against an outside statement each month.
pub data Account {
  number: AccountNumber,
  name: AccountName,
  assignee_id: Text,
  first_month: YearMonth,
  is_closed: Bool = false,
}

pub type State {
  // By user id. Show these to others, and not email addresses.
  pub names: store.Table<Text, UserName> = store.Table(),
  pub accounts: store.Table<Text, Account> = store.Table(),  // by id
}

pub State is store.Tables

pub const database = saved_state.Database<State>.new()

// Users sign in with an email address that they've shown is theirs. Their session is in a cookie.
pub const store_options: saved_state.Options = saved_state.Options {
  members: members.Options {
    token_transport: :cookie,
    names: :confirmed_emails,
    // So that an admin who leaves can be removed by another.
    top_role: Role.admin.rank(),
  },
}

pub State is saved_state.Stored {
  keeps_members = true
  keeps_jobs = true
  staff_role = Role.controller.rank()  // The lowest rank for an export that takes `Staff`.

  // This runs after every change, whichever mutation made it. If a rule is broken, nothing is
  // saved.
  fn rules(before: State, after: State, edit tx: saved_state.Tx) {
    State { names, accounts } = after
    is_controller = roles.may_review(tx.role)

    only_own_name = names.all_changes(before.names, (member_id, _, _) => member_id == tx.user_id)
    tx.guard_rule("only a controller can set someone else's name", only_own_name or is_controller)

    by_controller = accounts.all_changes(before.accounts, (_, _, _) => is_controller)
    kept_accounts = tx.keeps_rule("only a controller sets up or changes an account", by_controller)
    proved require kept_accounts
  }
}
