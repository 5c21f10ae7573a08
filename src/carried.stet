// What a preparer can do to an item from an earlier month. Its amount, first date and description
// are fixed, so they can only mark all or part of it cleared, or say what's being done about it.
import calls { CallError, Edit, Seen }
import time { Date }
import server/backend { Tx, User }
import ../share/item { Clearing, Forerunner, Item, Portion, Remark }
import ../share/money { Money }
import ./access
import ./history { Deed, Sequel }
import ./preparing { check_date }
import ./saving { save_changed_work, save_work }
import ./sheet { Sheet, SheetId, Work }
import ./state { State }

fn carried_item(sheet: Sheet, item_id: Str) -> Item {
  sheet.opening.item(item_id) else fail calls.not_found("That item wasn't carried onto this sheet.")
}

fn checked_portion(item: Item, typed: Money?) -> Portion {
  claim if succeeds { item.can_give(result) }
  claim succeeds == (typed is some(amount) and item.portion_of(amount) is not none)
  claim if succeeds { typed is some(amount) and item.portion_of(amount) == result }

  if typed is some(amount) and item.portion_of(amount) is some(portion) { return portion }

  (open, most) =
    (item.open_amount().text().with_commas(), item.open_amount().abs().text().with_commas())
  fail calls.invalid(
    "{open} is open, so enter from 0.01 to {most}, with no sign and up to two decimals.",
    field: "amount",
  )
}

fn check_clearing_date(date: Date, sheet: Sheet, now: Moment) {
  // A carried item dates from an earlier month, so this also keeps a clearing after its first date.
  earliest = sheet.month.first_day()
  if date < earliest {
    day = "{time.month_names[earliest.month - 1]} 1, {earliest.year}"
    fail calls.invalid(
      "The earliest day for this sheet is {day}. If it cleared before then, say so under “How it cleared”.",
      field: "date",
    )
  }

  check_date(date, sheet, now, "date")
}

// `amount` has no sign. It's none if what was typed isn't an amount, so that every mistake in it
// is answered with how much is open.
export mutation clear(
  user: User,
  edit db: State,
  edit tx: Tx,
  id: SheetId,
  item_id: Text,
  amount: Money?,
  date: Date,
  reason: Remark,
) {
  sheet = access.sheet(db, user, id, :prepare)
  item = carried_item(sheet, item_id)
  if sheet.work.clearings.get(item_id) is some(earlier) {
    if earlier.portion is :whole {
      fail calls.invalid("That item has already been marked cleared.")
    }

    fail calls.invalid(
      "A part of that item has already been marked cleared on this sheet. Reopen it, and enter their sum."
    )
  }

  clearing = Clearing { date, reason, portion: checked_portion(item, amount) }
  check_clearing_date(date, sheet, tx.now)
  var work = copy sheet.work
  work.clearings[item_id] = clearing
  save_changed_work(edit db, edit tx, id, sheet, work, :cleared(item.entry, clearing))
}

// The item was carried onto the sheet with that much open, and has no clearing there.
pub spec fn is_open_at(sheet: Sheet, item_id: Text, amount: Money) -> Bool {
  sheet.opening.item(item_id) is some(item)
    and item.open_amount() == amount
    and not sheet.work.clearings.has(item_id)
}

pub spec fn has_sound_items(sheet: Sheet) -> Bool {
  every item in sheet.opening.items { item.is_sound() }
}

pub spec fn clears_in_full(work: Work, item_id: Text, date: Date, reason: Remark) -> Bool {
  work.clearings.get(item_id) is some(it)
    and it.date == date
    and it.reason == reason
    and it.portion is :whole | :part(_, none)
}

// Returns all that's open of a ticked item, if that's the amount that the person was shown.
fn ticked_portion(sheet: Sheet, item_id: Str, shown: Money) -> Portion {
  claim if succeeds {
    is_open_at(sheet, item_id, shown)
      and sheet.opening.can_give(item_id, result)
      and result is :whole | :part(_, none)
  }

  claim if has_sound_items(sheet) and is_open_at(sheet, item_id, shown) { succeeds }

  item = carried_item(sheet, item_id)
  if sheet.work.clearings.get(item_id) is some(earlier) {
    if earlier.portion is :part(_, some(_)) {
      fail item_refusal(
        item,
        "has already had a part cleared on this sheet. Untick it, or reopen that part.",
      )
    }

    fail item_refusal(item, "has already been marked cleared.")
  }

  if item.open_amount() != shown {
    fail item_refusal(item, "now has {item.open_amount().text().with_commas()} open.")
  }

  checked_portion(item, item.open_amount().abs())
}

fn item_refusal(item: Item, problem: Str) -> CallError {
  (name, amount) = (item.entry.description, item.entry.amount.text().with_commas())
  calls.invalid("Nothing was cleared. “{name}” ({amount}) {problem}")
}

fn with_ticked_cleared(sheet: Sheet, ticked: Map<Text, Money>, date: Date, reason: Remark) -> Work {
  // Every ticked item is cleared, and no other.
  claim if succeeds {
    every item_id, shown in ticked {
      is_open_at(sheet, item_id, shown) and clears_in_full(result, item_id, date, reason)
    }
  }

  claim if succeeds {
    every item_id: Text {
      ticked.has(item_id) or result.clearings.get(item_id) == sheet.work.clearings.get(item_id)
    }
  }

  // This is what the store's rules ask of a new clearing.
  claim if succeeds {
    every item_id, it in result.clearings {
      sheet.work.clearings.get(item_id) == it
        or (it.date == date and sheet.opening.can_give(item_id, it.portion))
    }
  }

  claim if has_sound_items(sheet)
      and (every item_id, shown in ticked { is_open_at(sheet, item_id, shown) }) {
    succeeds
  }

  var work = copy sheet.work
  for item_id, shown in ticked {
    invariant every id, amount in ticked {
      _rest.has(id) or (is_open_at(sheet, id, amount) and clears_in_full(work, id, date, reason))
    }

    invariant every id: Text {
      ticked.has(id) or work.clearings.get(id) == sheet.work.clearings.get(id)
    }

    invariant every id, it in work.clearings {
      sheet.work.clearings.get(id) == it
        or (it.date == date and sheet.opening.can_give(id, it.portion))
    }

    work.clearings[item_id] = Clearing {
      date,
      reason,
      portion: ticked_portion(sheet, item_id, shown),
    }
  }

  work
}

// By each item's id, `ticked` has what the person was shown as open, so that the total that's
// cleared is the one that they checked.
export mutation clear_ticked(
  user: User,
  edit db: State,
  edit tx: Tx,
  id: SheetId,
  ticked: Map<Text, Money>,
  date: Date,
  reason: Remark,
) {
  sheet = access.sheet(db, user, id, :prepare)
  if ticked.is_empty() { fail calls.invalid("Tick at least one item.") }
  work = with_ticked_cleared(sheet, ticked, date, reason)
  check_clearing_date(date, sheet, tx.now)
  deed: Deed = :cleared_ticked(ticked.size, ticked.values().sum(), date, reason)
  save_changed_work(edit db, edit tx, id, sheet, work, deed)
}

export mutation reopen(
  user: User,
  edit db: State,
  edit tx: Tx,
  id: SheetId,
  item_id: Text,
  seen: Seen<Clearing>,
) {
  sheet = access.sheet(db, user, id, :prepare)
  item = carried_item(sheet, item_id)
  var work = copy sheet.work
  clearing = work.clearings.swap_remove(item_id) else return
  seen.check_unchanged(clearing)
  deed = Sequel.reopening(item.open_amount()).deed(Forerunner { entry: item.entry, clearing })
  save_work(edit db, edit tx, id, sheet, work, deed)
}

export mutation set_note(
  user: User,
  edit db: State,
  edit tx: Tx,
  id: SheetId,
  item_id: Text,
  change: Edit<Remark?>,
) -> Remark? {
  sheet = access.sheet(db, user, id, :prepare)
  entry = carried_item(sheet, item_id).entry
  note = change.over(sheet.work.notes.get(item_id))
  var work = copy sheet.work
  if note is some(text) { work.notes[item_id] = text } else { _ = work.notes.swap_remove(item_id) }
  save_work(edit db, edit tx, id, sheet, work, :noted(entry, note))
  note
}
