// What the server saves, and the rules that it follows. Rows are held in memory, and each change is
// synced to a log on disk before the reply is sent.
import time { YearMonth }
import server/members
import server/private_rows { Private }
import server/saved_state
import server/store
import ./history { Event }
import ./month_rules
import ./roles
import ./roles { Role }
import ./sheet { Sheet }
import ./sheet_rules

// A form shows the message that follows each `where`.
pub type UserName = Text
  where not it.is_blank() and it.char_count() <= 100, "Enter a name of up to 100 characters."

pub type AccountNumber = Text
  where not it.is_blank() and it.char_count() <= 30, "Enter a number of up to 30 characters."

pub type AccountName = Text
  where not it.is_blank() and it.char_count() <= 100, "Enter a name of up to 100 characters."

// An account in the books, which is checked against an outside statement each month.
pub data Account {
  number: AccountNumber,
  name: AccountName,
  assignee_id: Text,
  first_month: YearMonth,
  current_month: YearMonth,  // the earliest that hasn't been accepted
  is_closed: Bool = false,
}

pub type State {
  // By user id. Show these to others, and not email addresses.
  pub names: store.Table<Text, UserName> = store.Table(),
  pub accounts: store.Table<Text, Account> = store.Table(),  // by id

  // By account id and month. The owner of each row is its account.
  pub sheets: store.Table<(Text, YearMonth), Private<Sheet>> = store.Table(),

  // By account id, month and an id that sorts in the order of the events.
  pub history: store.Table<(Text, YearMonth, Text), Private<Event>> = store.Table(),
}

pub State is store.Tables

pub const database = saved_state.Database<State>.new()

// Users sign in with an email address that they've shown is theirs. Their session is in a cookie.
pub const store_options: saved_state.Options = saved_state.Options {
  members: members.Options {
    token_transport: :cookie,
    names: :confirmed_emails,
    // So that an admin who leaves can be removed by another.
    top_role: Role.admin.rank(),
  },
}

pub State is saved_state.Stored {
  keeps_members = true
  keeps_jobs = true
  keeps_files = true
  staff_role = Role.controller.rank()  // The lowest rank for an export that takes `Staff`.

  // This runs after every change, whichever mutation made it. If a rule is broken, nothing is
  // saved.
  fn rules(before: State, after: State, edit tx: saved_state.Tx) {
    State { names, accounts, history, sheets: _ } = after
    is_controller = roles.may_review(tx.role)

    only_own_name = names.all_changes(before.names, (member_id, _, _) => member_id == tx.user_id)
    tx.guard_rule("only a controller can set someone else's name", only_own_name or is_controller)

    by_controller = accounts.all_changes(before.accounts, (_, _, _) => is_controller)
    kept_accounts = tx.keeps_rule("only a controller sets up or changes an account", by_controller)
    proved require kept_accounts

    kept_people = tx.keeps_rule(
      "only an open account's assignee or a controller changes its sheets",
      sheet_rules.only_by_its_people(before, after, tx),
    )
    proved require kept_people

    kept_sums = tx.keeps_rule(
      "a sheet is handed in only when it adds up and its month is over",
      sheet_rules.handed_in_only_when_right(before, after, tx),
    )
    proved require kept_sums

    kept_dates = tx.keeps_rule(
      "a new clearing is dated in its sheet's month",
      sheet_rules.cleared_within_the_month(before, after),
    )
    proved require kept_dates

    kept_parts = tx.keeps_rule(
      "a new clearing has its item's sign, and takes no more than is open",
      sheet_rules.cleared_only_what_is_open(before, after),
    )
    proved require kept_parts

    kept_preparers = tx.keeps_rule(
      "whoever works on a sheet stays one of its preparers",
      sheet_rules.preparers_are_remembered(before, after, tx),
    )
    proved require kept_preparers

    kept_reviewers = tx.keeps_rule(
      "only a controller who didn't prepare a sheet reviews it",
      sheet_rules.reviewed_by_someone_else(before, after, tx),
    )
    proved require kept_reviewers

    kept_final =
      tx.keeps_rule("an accepted sheet never changes", sheet_rules.accepted_is_final(before, after))
    proved require kept_final

    kept_items = tx.keeps_rule(
      "open items carry forward unchanged",
      sheet_rules.open_items_carry_forward(before, after),
    )
    proved require kept_items

    kept_ages = tx.keeps_rule(
      "a sheet is accepted with the ages that it showed",
      sheet_rules.ages_survive_acceptance(before, after),
    )
    proved require kept_ages

    kept_open = tx.keeps_rule(
      "an account with items is never closed or removed",
      sheet_rules.closed_only_when_empty(before, after),
    )
    proved require kept_open

    kept_difference = tx.keeps_rule(
      "an account isn't closed while its balances differ",
      sheet_rules.closed_only_when_balanced(before, after),
    )
    proved require kept_difference

    kept_history = tx.keeps_rule(
      "a sheet's history is never rewritten",
      history.all_old_rows(before.history, _ => false),
    )
    proved require kept_history

    kept_record = tx.keeps_rule(
      "each change to a sheet adds to its history",
      sheet_rules.changes_are_recorded(before, after),
    )
    proved require kept_record

    kept_authors = tx.keeps_rule(
      "a line of history is under its account, and says who made the change and when",
      sheet_rules.history_is_signed(before, after, tx),
    )
    proved require kept_authors

    kept_lapse = tx.keeps_rule(
      "rulings lapse when a sheet is returned or taken back",
      sheet_rules.rulings_lapse(before, after),
    )
    proved require kept_lapse

    kept_signed = tx.keeps_rule(
      "a ruling names the person who made it",
      sheet_rules.rulings_are_signed(before, after, tx),
    )
    proved require kept_signed

    kept_revision = tx.keeps_rule(
      "a sheet's revision rises with each change",
      sheet_rules.revision_rises(before, after),
    )
    proved require kept_revision

    moves_on = month_rules.moves_on_by_acceptance(before, after)
    tx.guard_rule("an account's first month is fixed, and only an acceptance moves it on", moves_on)

    starts_right = month_rules.starts_where_the_last_ended(before, after)
    tx.guard_rule(
      "a sheet is under its account and month, and starts where the last ended",
      starts_right,
    )

    // These proofs rest on the invariant below. Only a test that breaks a rule skips them.
    if not tx.skips_proof {
      proved require if month_rules.is_in_order(before) { moves_on }
      proved require if month_rules.is_in_order(before) { starts_right }
    }
  }

  // Every change is proved to keep the sheets in order, so the rows are only tested when a new
  // release starts, which it does with an empty `before`.
  fn invariants(before: State, after: State, edit checks: saved_state.Checks) {
    in_order = before.accounts.size() > 0 or month_rules.all_rows_are_in_order(after)
    checks.guard_rule(
      "an account's sheets skip no month, and only its last is unfinished",
      in_order,
    )
    proved require if month_rules.is_in_order(before) and in_order and checks.have_passed() {
      month_rules.is_in_order(after)
    }
  }
}
