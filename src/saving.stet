// Every change to a sheet is saved from here, so each gets a new revision and a line in the
// history.
import server/backend { Tx }
import server/private_rows { Private }
import ./history { Deed, Event }
import ./sheet { Sheet, SheetId, Work }
import ./state { State }

pub fn record(edit db: State, edit tx: Tx, id: SheetId, deed: Deed) {
  event = Event { user_id: tx.user_id, at: tx.now, deed }
  db.history.insert((id.account_id, id.month, tx.new_id()), Private(id.account_id, event))
}

pub fn save(edit db: State, edit tx: Tx, id: SheetId, sheet: Sheet, deed: Deed) {
  revised = Sheet { ..sheet, revision: sheet.revision + 1 }
  db.sheets.put((id.account_id, id.month), Private(id.account_id, revised))
  record(edit db, edit tx, id, deed)
}

// Saves work that the caller knows has changed, and makes the user one of the sheet's preparers.
pub fn save_changed_work(
  edit db: State,
  edit tx: Tx,
  id: SheetId,
  sheet: Sheet,
  work: Work,
  deed: Deed,
) {
  prepared = Sheet { ..sheet, work, preparer_ids: sheet.preparers_with(tx.user_id) }
  save(edit db, edit tx, id, prepared, deed)
}

// A form that's saved as it was changes nothing, so it doesn't make a reviewer into a preparer.
pub fn save_work(edit db: State, edit tx: Tx, id: SheetId, sheet: Sheet, work: Work, deed: Deed) {
  if work == sheet.work { return }
  save_changed_work(edit db, edit tx, id, sheet, work, deed)
}
