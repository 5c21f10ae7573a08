// A reviewer can rule that a look-alike is a coincidence, because the old item really was settled.
import calls { Seen }
import server/backend { Tx, User }
import ./item
import ./item { Remark }
import ./review { sheet_as_seen }
import ./saving { save }
import ./sheet { Ruling, Sheet }
import ./sheets { Version }
import ./state { State }

// The ruling is about the cleared item that this new one is matched with. If another cleared item
// has the same amount, the new one is then matched with that.
export mutation rule_settled(
  user: User,
  edit db: State,
  edit tx: Tx,
  seen: Seen<Version>,
  new_item_id: Text,
  reason: Remark,
) {
  sheet = sheet_as_seen(db, user, seen, :review)
  new = sheet.work.added.first_where(it => it.id == new_item_id)
    else fail calls.not_found("That item wasn't added on this sheet.")
  oldest = item.oldest_by_amount(sheet.suspects())
  earlier = oldest.get(new.entry.amount) else fail calls.invalid("That item has no look-alike.")
  var rulings = sheet.rulings
  rulings.push(Ruling { item_id: earlier.item.id, reviewer_id: user.id, reason })
  save(
    edit db,
    edit tx,
    seen.value.id,
    Sheet { ..sheet, rulings },
    :ruled(earlier.item.entry, reason),
  )
}

export mutation withdraw(
  user: User,
  edit db: State,
  edit tx: Tx,
  seen: Seen<Version>,
  item_id: Text,
) {
  sheet = sheet_as_seen(db, user, seen, :review)
  rulings = sheet.rulings.filter(ruling => ruling.item_id != item_id)
  if rulings.size == sheet.rulings.size { fail calls.not_found("There's no ruling on that item.") }
  entry = sheet.cleared_entry(item_id)
  save(edit db, edit tx, seen.value.id, Sheet { ..sheet, rulings }, :withdrew_ruling(entry))
}
