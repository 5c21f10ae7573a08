// What a preparer enters on a sheet.
import calls { Edit, Seen }
import time { Date }
import server/backend { Tx, User }
import ../share/item { Entry }
import ./access
import ./saving { save_work }
import ./sheet { Balances, NewItem, Sheet, SheetId, Work }
import ./state { State }

const max_new_items = 500

export mutation set_balances(
  user: User,
  edit db: State,
  edit tx: Tx,
  id: SheetId,
  change: Edit<Balances?>,
) -> Balances? {
  sheet = access.sheet(db, user, id, :prepare)
  balances = change.over(sheet.work.balances) else fail calls.invalid("Enter both balances.")
  save_work(edit db, edit tx, id, sheet, Work { ..sheet.work, balances }, :set_balances(balances))
  balances
}

export mutation add_item(user: User, edit db: State, edit tx: Tx, id: SheetId, entry: Entry) {
  sheet = access.sheet(db, user, id, :prepare)
  check_room(sheet, 1)
  check_date(entry.first_date, sheet, tx.now, "first_date")
  var work = copy sheet.work
  work.added.push(NewItem { id: tx.new_id(), entry })
  save_work(edit db, edit tx, id, sheet, work, :added(entry))
}

export mutation edit_item(
  user: User,
  edit db: State,
  edit tx: Tx,
  id: SheetId,
  item_id: Text,
  change: Edit<Entry>,
) -> Entry {
  sheet = access.sheet(db, user, id, :prepare)
  position = find_new_item(sheet, item_id)
  before = sheet.work.added[position].entry
  after = change.over(before)
  check_date(after.first_date, sheet, tx.now, "first_date")
  var work = copy sheet.work
  work.added[position].entry = after
  save_work(edit db, edit tx, id, sheet, work, :edited(before, after))
  after
}

export mutation remove_item(
  user: User,
  edit db: State,
  edit tx: Tx,
  id: SheetId,
  seen: Seen<NewItem>,
) {
  sheet = access.sheet(db, user, id, :prepare)
  var work = copy sheet.work
  removed = work.added.remove(find_new_item(sheet, seen.value.id))
  seen.check_unchanged(removed)
  save_work(edit db, edit tx, id, sheet, work, :removed(removed.entry))
}

fn find_new_item(sheet: Sheet, item_id: Str) -> Size {
  if sheet.opening.items.any(carried => carried.id == item_id) {
    fail calls.forbidden("That item has been accepted, so it can only be marked cleared.")
  }

  sheet.work.added.find_where(new => new.id == item_id)
    else fail calls.not_found("That item has been removed.")
}

pub fn check_room(sheet: Sheet, wanted: Size) {
  if sheet.work.added.size + wanted > max_new_items {
    fail calls.invalid("A sheet takes up to {max_new_items} new items.")
  }
}

// A year such as 0026 is a slip, and an accepted date can't be put right. Tomorrow is allowed,
// since it's already that day in some time zones. That's tested without working out today's date,
// which would take the rules' proofs past the prover's limit.
pub fn date_problem(date: Date, sheet: Sheet, now: Moment) -> Str? {
  if date.year < 1000 { return "Enter the year in full." }
  if date > sheet.month.last_day() { return "That date is after this sheet's month." }
  if date.start_of_day() > now + 24h { return "That date is in the future." }
  none
}

pub fn check_date(date: Date, sheet: Sheet, now: Moment, field: Str) {
  if date_problem(date, sheet, now) is some(problem) { fail calls.invalid(problem, field: field) }
}
