// Proves who may do what to a sheet, and that a stranger learns nothing by asking for one. Nothing
// calls this code.
import calls { CallError }
import server/backend { Now, Tx, User }
import server/backend_uploads { SavedFile }
import ./access
import ./access { Action }
import ./evidence
import ./evidence { NewFile }
import ./roles { Role }
import ./sheet { Sheet, SheetId }
import ./sheets
import ./state { Account, State }

// The table of roles in NOTES.md, for someone who can see the account.
pub proof fn who_may_do_what(user: User, account: Account, sheet: Sheet, action: Action) {
  spec may_write = user.role != Role.auditor.rank() and not account.is_closed
  spec has_prepared = sheet.preparer_ids.has(user.id)
  claim (access.refusal(user, account, sheet, action) is none) == match action {
    :read => true
    :comment => may_write
    :prepare => may_write and sheet.status is :draft | :returned
    :take_back =>
      may_write and sheet.status is :handed_in and (has_prepared or account.assignee_id == user.id)
    :review => may_write
      and sheet.status is :handed_in
      and not has_prepared
      and user.role >= Role.controller.rank()
  }
}

pub type Attempt =
  | open_sheet(id: SheetId, action: Action)
  | show_sheet(id: SheetId, now: Now)
  | show_history(id: SheetId, cursor: Text)
  | download(id: SheetId, file_id: Text)
  | upload(change: NewFile, file: SavedFile)
  | detach(id: SheetId, file_id: Text)

fn Attempt.account_id(self) -> Text {
  match self {
    :open_sheet(id, _)
      | :show_sheet(id, _)
      | :show_history(id, _)
      | :download(id, _)
      | :detach(id, _) => id.account_id
    :upload(change, _) => change.id.account_id
  }
}

fn refusal_of(attempt: Attempt, user: User, edit db: State, edit tx: Tx) -> CallError? {
  {
    match attempt {
      :open_sheet(id, action) => _ = access.sheet(db, user, id, action)
      :show_sheet(id, now) => _ = sheets.get(user, db, now, id)
      :show_history(id, cursor) => _ = sheets.earlier_history(user, db, id, cursor)
      :download(id, file_id) => _ = evidence.saved_file(db, user, id, file_id)
      :upload(change, file) => change.save(user, edit db, edit tx, file)
      :detach(id, file_id) => evidence.detach(user, edit db, edit tx, id, file_id)
    }
  } catch refusal {
    return match refusal {
      CallError(reason) => reason
      else => none
    }
  }

  none
}

// An accountant who asks about an account that isn't theirs is refused, in the very words that a
// server with no accounts would use.
pub fn stranger_learns_nothing(
  attempt: Attempt,
  user: User,
  edit db: State,
  edit tx: Tx,
) -> ProofOnly<Bool> fails nothing {
  claim result

  is_theirs = db.accounts.get(attempt.account_id())?.assignee_id == user.id
  if is_theirs or user.role != Role.accountant.rank() { return proof_only(true) }

  var empty = State {}
  refusal = refusal_of(attempt, user, edit db, edit tx)

  // allow(lost-edit): only the answer matters.
  from_empty = refusal_of(attempt, user, edit empty, edit tx)
  proof_only(refusal is not none and identical(refusal, from_empty))
}
