// What a preparer can do to an item from an earlier month. Its amount, first date and description
// are fixed, so they can only mark it cleared, or say what's being done about it.
import calls { Edit, Seen }
import time
import server/backend { Tx, User }
import ./access
import ./item { Clearing, Entry, Remark }
import ./preparing { check_date }
import ./saving { save_changed_work, save_work }
import ./sheet { Sheet, SheetId }
import ./state { State }

fn carried_entry(sheet: Sheet, item_id: Str) -> Entry {
  sheet.opening.items.first_where(carried => carried.id == item_id)?.entry
    else fail calls.not_found("That item wasn't carried onto this sheet.")
}

export mutation clear(
  user: User,
  edit db: State,
  edit tx: Tx,
  id: SheetId,
  item_id: Text,
  clearing: Clearing,
) {
  sheet = access.sheet(db, user, id, :prepare)
  entry = carried_entry(sheet, item_id)
  if sheet.work.clearings.has(item_id) {
    fail calls.invalid("That item has already been marked cleared.")
  }

  // A carried item dates from an earlier month, so this also keeps a clearing after its first date.
  earliest = sheet.month.first_day()
  if clearing.date < earliest {
    day = "{time.month_names[earliest.month - 1]} 1, {earliest.year}"
    fail calls.invalid(
      "The earliest day for this sheet is {day}. If it cleared before then, say so under “How it cleared”.",
      field: "date",
    )
  }

  check_date(clearing.date, sheet, tx.now, "date")
  var work = copy sheet.work
  work.clearings[item_id] = clearing
  save_changed_work(edit db, edit tx, id, sheet, work, :cleared(entry, clearing))
}

export mutation reopen(
  user: User,
  edit db: State,
  edit tx: Tx,
  id: SheetId,
  item_id: Text,
  seen: Seen<Clearing>,
) {
  sheet = access.sheet(db, user, id, :prepare)
  entry = carried_entry(sheet, item_id)
  var work = copy sheet.work
  seen.check_unchanged(work.clearings.swap_remove(item_id) else return)
  save_work(edit db, edit tx, id, sheet, work, :reopened(entry))
}

export mutation set_note(
  user: User,
  edit db: State,
  edit tx: Tx,
  id: SheetId,
  item_id: Text,
  change: Edit<Remark?>,
) -> Remark? {
  sheet = access.sheet(db, user, id, :prepare)
  entry = carried_entry(sheet, item_id)
  note = change.over(sheet.work.notes.get(item_id))
  var work = copy sheet.work
  if note is some(text) { work.notes[item_id] = text } else { _ = work.notes.swap_remove(item_id) }
  save_work(edit db, edit tx, id, sheet, work, :noted(entry, note))
  note
}
