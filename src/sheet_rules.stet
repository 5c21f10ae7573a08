// How a saved sheet may change. `State.rules` holds every mutation to these.
import time
import server/private_rows { Private }
import server/saved_state { Tx }
import ./roles
import ./sheet { Sheet }
import ./state { State }

// Tests each sheet that has changed. A new one counts as having been blank before, and no sheet may
// be removed.
fn all_sheet_changes(before: State, after: State, rule: fn(Text, Sheet, Sheet) -> Bool) -> Bool {
  after.sheets.all_changes(before.sheets, (key, old_row, new_row) => {
    new = unlocked(new_row else return false)
    was = if old_row is some(row) {
      unlocked(row)
    } else {
      Sheet { month: key.1, opening: new.opening }
    }

    rule(key.0, was, new)
  })
}

// The same, for a rule that doesn't ask what the sheet was. This is cheaper to prove, and the
// rules' proof for `accept` is near the prover's limit.
fn all_changed_sheets(before: State, after: State, rule: fn(Text, Sheet) -> Bool) -> Bool {
  after.sheets.all_changes(
    before.sheets,
    (key, _, new_row) => rule(key.0, unlocked(new_row else return false)),
  )
}

pub fn only_by_its_people(before: State, after: State, tx: Tx) -> Bool {
  all_changed_sheets(before, after, (account_id, _) => {
    account = after.accounts.get(account_id) else return false
    is_assigned = account.assignee_id == tx.user_id and roles.may_prepare(tx.role)
    not account.is_closed and (is_assigned or roles.may_review(tx.role))
  })
}

pub fn handed_in_only_when_right(before: State, after: State, tx: Tx) -> Bool {
  all_sheet_changes(before, after, (_, was, new) => {
    if new.status.is_editable() { return true }
    if was.status.is_editable() {
      return new.adds_up() and time.date(tx.now) >= new.month.last_day()
    }

    new.work == was.work
  })
}

// One that an earlier release saved may stay as it is.
pub fn cleared_within_the_month(before: State, after: State) -> Bool {
  all_sheet_changes(before, after, (_, was, new) => {
    new.work.clearings.all((item_id, clearing) => {
      was.work.clearings.get(item_id) == clearing
        or new.month.first_day() <= clearing.date <= new.month.last_day()
    })
  })
}

pub fn cleared_only_what_is_open(before: State, after: State) -> Bool {
  all_sheet_changes(before, after, (_, was, new) => {
    new.work.clearings.all((item_id, clearing) => {
      was.work.clearings.get(item_id) == clearing or new.opening.can_give(item_id, clearing.portion)
    })
  })
}

pub fn preparers_are_remembered(before: State, after: State, tx: Tx) -> Bool {
  all_sheet_changes(before, after, (_, was, new) => {
    is_preparing =
      new.work != was.work or (new.status is :handed_in and was.status is not :handed_in)
    was.preparer_ids.all(id => new.preparer_ids.has(id))
      and (not is_preparing or new.preparer_ids.has(tx.user_id))
  })
}

pub fn reviewed_by_someone_else(before: State, after: State, tx: Tx) -> Bool {
  all_sheet_changes(before, after, (_, was, new) => {
    is_decided = new.status != was.status and new.status is :accepted | :returned
    have_lapsed = new.rulings.is_empty() and new.status.is_editable()
    is_ruled_on = new.rulings != was.rulings and not have_lapsed
    if not is_decided and not is_ruled_on { return true }
    was.status is :handed_in and roles.may_review(tx.role) and not new.preparer_ids.has(tx.user_id)
  })
}

pub fn rulings_lapse(before: State, after: State) -> Bool {
  all_sheet_changes(before, after, (_, was, new) => {
    was.status.is_editable() or not new.status.is_editable() or new.rulings.is_empty()
  })
}

pub fn rulings_are_signed(before: State, after: State, tx: Tx) -> Bool {
  all_sheet_changes(before, after, (_, was, new) => {
    new.rulings.all(ruling => was.rulings.has(ruling) or ruling.reviewer_id == tx.user_id)
  })
}

// A decision names the revision that it's about, so no two versions of a sheet may share one.
pub fn revision_rises(before: State, after: State) -> Bool {
  after.sheets.all_changes(before.sheets, (_, old_row, new_row) => {
    was = old_row else return true
    new_row is some(new) and unlocked(new).revision > unlocked(was).revision
  })
}

pub fn accepted_is_final(before: State, after: State) -> Bool {
  all_sheet_changes(before, after, (_, was, _) => was.status is not :accepted)
}

// Only an earlier release may have left a sheet whose clearings pass no age to its carried items.
pub fn ages_survive_acceptance(before: State, after: State) -> Bool {
  all_changed_sheets(before, after, (_, new) => new.passes_ages_on())
}

pub fn open_items_carry_forward(before: State, after: State) -> Bool {
  opens_as_before = all_sheet_changes(
    before,
    after,
    (_, was, new) => new.opening == was.opening and new.month == was.month,
  )
  opens_as_before and all_changed_sheets(before, after, (account_id, new) => {
    if new.status is not :accepted { return true }
    next_month = new.month.plus_months(1) else return false
    next = after.sheets.get((account_id, next_month)) else return false
    unlocked(next).opening == new.closing()
      and after.accounts.get(account_id)?.current_month == next_month
  })
}

// Tests the current sheet of each account that's being closed. No account may be removed.
fn all_closings(before: State, after: State, rule: fn(Sheet) -> Bool) -> Bool {
  after.accounts.all_changes(before.accounts, (id, was, new) => {
    account = new else return false
    if not account.is_closed or was?.is_closed == true { return true }
    after.sheets.get((id, account.current_month)) is some(row) and rule(unlocked(row))
  })
}

pub fn closed_only_when_empty(before: State, after: State) -> Bool {
  all_closings(before, after, sheet => not sheet.has_items())
}

pub fn closed_only_when_balanced(before: State, after: State) -> Bool {
  all_closings(before, after, sheet => sheet.work.balances?.books == sheet.work.balances?.statement)
}

pub fn changes_are_recorded(before: State, after: State) -> Bool {
  after.sheets.all_changes(before.sheets, (key, old_row, _) => {
    old_row is none or after.history.count_under(key) > before.history.count_under(key)
  })
}

pub fn history_is_signed(before: State, after: State, tx: Tx) -> Bool {
  after.history.all_changes(before.history, (key, _, new_row) => {
    row = new_row else return false
    event = unlocked(row)
    row.owner == key.0 and event.user_id == tx.user_id and event.at == tx.now
  })
}

// Rules and claims see every row. The claim in main.stet stops a query or a mutation calling this.
pub fn unlocked<T: Copy + Owned>(row: Private<T>) -> T {
  row.read(private_rows.read_as(row.owner)) else panic("an owner can read their own row")
}
